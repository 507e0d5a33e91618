import ./samples { job_of, plain_band, section_of, with_bowls }

fn head_of(count: Size) -> Job {
  job_of(List.filled_by(count, at => section_of("section {at}", [plain_band()])))
}

fn splits_of(request: Job) -> List<Split> { ways_to_split(request, forecast.model_bands(request)) }

test "a head of up to six sections is halved in every way, and in its own order first" {
  (count, ways) = each((1, 0), (2, 1), (3, 3), (4, 3), (5, 10), (6, 10), (9, 10))
  found = splits_of(head_of(count))
  in_order = List<Size>.filled_by(count, at => at)
  expect found.size == ways
  expect count == 1 or found[0].first + found[0].second == in_order
  for split in found {
    expect (split.first + split.second).sorted() == in_order
    expect (split.first.size - split.second.size).abs() <= 1
  }
}

test "a half may just fill its bowl's time, not counting a band that needs no lightener" {
  var request = with_bowls(head_of(4), most: 2, use_within_minutes: 6)
  request.sections[0].bands[0].apply_minutes = 4
  request.sections[2].bands[0].apply_minutes = 4
  request.sections[3].bands.push(job.Band { ..plain_band(), name: "ends", level: 8 })
  expect splits_of(request)
    == [Split { first: [0, 1], second: [2, 3] }, Split { first: [0, 3], second: [1, 2] }]
}
