#!/bin/sh
# Runs the built program on far more hair than a head has, and with the longest contact limit.
set -eu
example="$(dirname "$0")/../examples/regrowth.json"

# No job may keep the colorist waiting. This gives each run 30 seconds of processor time.
ulimit -t 30

# Prints a job with the example's test strands, this many copies of its first section, and this
# contact limit.
job_with() {
  sed -e '/"sections"/q' -e "s/\"contact_minutes\": 55/\"contact_minutes\": $2/" "$example"
  for number in $(seq "$1"); do
    if [ "$number" -gt 1 ]; then echo ,; fi
    sed -n '/"name": "back"/,/^      ]/p' "$example" | sed -e "s/\"back\"/\"s$number\"/" -e '1s/^/{/'
    echo '}'
  done
  echo ']}'
}

job_with 4 55 | "$PROGRAM" - > out
grep -q 'Every band reaches the target' out

# One bowl can't do them all, so many bands miss, and each of those is named.
job_with 60 55 | "$PROGRAM" - > out
test "$(grep -c '^s[0-9]* / ' out)" = 180
misses=$(grep -c 'MISS$' out)
grep -q "MISSES THE TARGET: $misses of 180 bands" out
test "$(grep -c ', too dark\.\|, too light\.' out)" = "$misses"

job_with 2 1440 | "$PROGRAM" - > out
grep -q 'Every band reaches the target' out

# Adds bowls to a job: at most this many, each used within this many minutes.
with_bowls() {
  sed "1a \"bowls\": { \"most\": $1, \"mix_minutes\": 2, \"use_within_minutes\": $2 },"
}

# Reads the timetable in out, and fails if it has more bowls than that or applies from one too late.
expect_bowls_kept() {
  awk -v most="$1" -v within="$2" '
    $3 == "MIX" { mixed++; ready = $2 }
    $3 == "apply" && $2 - ready > within { late++ }
    END { exit late > 0 || mixed >= most }' out
}

# A head of 18 bands can't be applied from one bowl in time, but can from two.
job_with 6 55 | with_bowls 2 45 | "$PROGRAM" - > out
grep -q 'Every band reaches the target' out
expect_bowls_kept 2 45

job_with 60 55 | with_bowls 20 15 | "$PROGRAM" - > out
grep -q '^Bowls: 20 of at most 20' out
test "$(grep -c '^s[0-9]* / ' out)" = 180
expect_bowls_kept 20 15

# Sets a time for each band of this name.
with_time() {
  sed "s/\"name\": \"$1\",/& \"leave_on_minutes\": $2,/"
}

# Reads the timetable in out, and fails unless some bands of this name are applied, and each of them
# stays on for this long.
expect_time_kept() {
  awk -v band="$1" -v minutes="$2" '
    $3 == "apply" && $6 == band { applied[$4] = $1 }
    $3 == "RINSE" && $4 in applied { timed++; if ($2 - applied[$4] != minutes) wrong++ }
    END { exit wrong > 0 || timed == 0 }' out
}

# A set time only suits the roots for part of the bowl's life, and all four have to fit in that.
job_with 4 55 | with_time roots 19 | "$PROGRAM" - > out
grep -q 'Every band reaches the target' out
expect_time_kept roots 19

job_with 60 55 | with_bowls 20 15 | with_time roots 17 | with_time lengths 39 | "$PROGRAM" - > out
test "$(grep -c '^s[0-9]* / ' out)" = 180
expect_bowls_kept 20 15
expect_time_kept roots 17
expect_time_kept lengths 39

expect_a_row_for_each_band() {
  test "$(job_with "$1" "$2" | "$PROGRAM" - | grep -c '^s[0-9]* / ')" = $((3 * $1))
}

runs=
for sections in 1 10 40; do
  for contact_minutes in 10 240 1440; do
    expect_a_row_for_each_band "$sections" "$contact_minutes" &
    runs="$runs $!"
  done
done

for run in $runs; do wait "$run"; done
