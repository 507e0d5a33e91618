// The planner's bowls. It puts a mixing step anywhere before the application that's to have a fresh
// bowl, and settles them all afterward.
import ./job { Job }
import ./timetable { Bowl, Step }

pub fn minutes(request: Job) -> Int {
  request.bowls?.mix_minutes else panic("only a job with bowls has more than one")
}

// The step that makes this bowl ready on time.
pub fn step_for(request: Job, bowl: Bowl) -> Step {
  Step { start: bowl.ready_at - minutes(request), end: bowl.ready_at, work: :mix(bowl.number) }
}

// The same for a bowl whose place among the others isn't known yet. No real bowl has its number, so
// the timetable has to go through `settle` before it's costed or checked.
pub fn unnumbered_step(request: Job, ready_at: Int) -> Step {
  step_for(request, Bowl { number: 0, ready_at })
}

// Moves each mixing up to the next application, drops any that no band would be applied from, and
// numbers the rest. That may leave one overlapping the step before it.
pub fn settle(request: Job, edit steps: List<Step>) {
  var settled = List<Step>(), bowls = 0, is_fresh = true
  for step in steps {
    if step.work is :mix(_) {
      is_fresh = true
      continue
    }

    if step.work is :apply(_) and is_fresh {
      is_fresh = false
      bowls += 1
      if bowls > 1 {
        settled.push(step_for(request, Bowl { number: bowls, ready_at: step.start }))
      }
    }

    settled.push(step)
  }

  steps = settled
}

// A bowl's time in use, from the start of its mixing until the end of its last application.
pub data Spell { mixed_at: Int, ready_at: Int, used_until: Int }

pub fn spells_of(steps: [Step]) -> List<Spell> {
  var spells: List<Spell> = [Spell { mixed_at: 0, ready_at: 0, used_until: 0 }]
  for step in steps { note_step(edit spells, spells.size - 1, step) }
  spells
}

// An application uses the bowl of the spell at this position, and a mixing begins the next spell.
pub fn note_step(edit spells: List<Spell>, at: Size, step: Step) {
  match step.work {
    :apply(_) => spells[at].used_until = max(spells[at].used_until, step.end)
    :mix(_) => spells.insert(at + 1, Spell {
      mixed_at: step.start,
      ready_at: step.end,
      used_until: step.end,
    })
    :rinse(_) => {}
  }
}
