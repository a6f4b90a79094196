// Some steps need earlier ones, so not every routine can be carried out.
import ./routine { Position, Routine, Schedule, step_count }
import ./step { Step, need }

// Whether the step at this position has what it needs, from a kept step before it.
pub fn is_supported(schedule: Schedule, routine: Routine, at: Position) -> Bool {
  needed = need(schedule[at]) else return true
  any earlier in 0..at { routine.kept[earlier] and schedule[earlier] == needed }
}

pub fn is_possible(schedule: Schedule, routine: Routine) -> Bool {
  every at in 0..step_count { not routine.kept[at] or is_supported(schedule, routine, at) }
}

// The kept steps that can't be done, which are why a routine is impossible.
pub fn stuck(schedule: Schedule, routine: Routine) -> List<Position> {
  claim result.is_empty() == is_possible(schedule, routine)
  claim every at in 0..step_count {
    result.has(at) == (routine.kept[at] and not is_supported(schedule, routine, at))
  }

  routine.positions().filter(at => not is_supported(schedule, routine, at))
}

// A step is removable if it's kept and the routine can still be carried out without it.
pub fn is_removable(schedule: Schedule, routine: Routine, at: Position) -> Bool {
  routine.kept[at] and is_possible(schedule, routine.without(at))
}

// The earlier step that would give this one what it needs. If that step comes more than once, it's
// the first, which will do for every step that needs it.
pub fn supplier(schedule: Schedule, at: Position) -> Position? {
  claim if result is some(earlier) { earlier < at and need(schedule[at]) == schedule[earlier] }
  claim if result is some(earlier) { is_first(schedule, earlier) }
  claim if result is none {
    every earlier in 0..at { need(schedule[at]) != schedule[earlier] }
  }

  needed = try need(schedule[at])
  try schedule[..at].find(needed)
}

spec fn is_first(schedule: Schedule, at: Position) -> Bool {
  every earlier in 0..at { schedule[earlier] != schedule[at] }
}

// The step at `later` is kept, and nothing but the one at `at` gives it what it needs.
spec fn relies_on(schedule: Schedule, routine: Routine, later: Position, at: Position) -> Bool {
  routine.kept[later] and need(schedule[later]) == schedule[at] and every other in 0..later {
    if routine.kept[other] and schedule[other] == schedule[at] { other == at }
  }
}

// Mends a routine by leaving out the steps that can't be done, and those that depend on them.
pub fn without_stuck(schedule: Schedule, routine: Routine) -> Routine {
  claim is_possible(schedule, result)
  claim every at in 0..step_count {
    result.kept[at] == (routine.kept[at] and is_supported(schedule, result, at))
  }

  var mended = copy routine
  for at in 0..step_count {
    if not is_supported(schedule, mended, at) { mended.kept[at] = false }
  }

  mended
}

// Mends a routine by putting back what its steps need, and what those need in turn.
pub fn with_suppliers(schedule: Schedule, routine: Routine) -> Routine {
  claim if is_possible(schedule, Routine.whole()) { is_possible(schedule, result) }
  claim every at in 0..step_count {
    if routine.kept[at] { result.kept[at] }
  }

  // It puts back nothing that the routine could do without.
  claim every at in 0..step_count {
    if result.kept[at] and not routine.kept[at] { not is_possible(schedule, result.without(at)) }
  }

  var mended = copy routine
  for at in reverse 0..step_count {
    invariant if is_possible(schedule, Routine.whole()) {
      every later in at + 1..step_count {
        not mended.kept[later] or is_supported(schedule, mended, later)
      }
    }

    invariant every added in 0..step_count {
      if mended.kept[added] and not routine.kept[added] {
        is_first(schedule, added)
          and any later in added + 1..step_count { relies_on(schedule, mended, later, added) }
      }
    }

    if not mended.kept[at] or is_supported(schedule, mended, at) { continue }
    earlier = supplier(schedule, at) else {
      prove not is_supported(schedule, Routine.whole(), at)
      continue
    }

    mended.kept[earlier] = true
    prove is_supported(schedule, mended, at)
  }

  mended
}

// The rule for "possible", which calls none of the code above: each step that's performed comes
// after the one that it needs.
pub spec fn can_be_done(steps: [Step]) -> Bool {
  every i in 0..steps.size { has_its_need(steps, i) }
}

spec fn has_its_need(steps: [Step], i: Int) -> Bool {
  if need(steps[i]) is some(needed) {
    any earlier in 0..i { steps[earlier] == needed }
  } else {
    true
  }
}

pub proof fn possible_means_it_can_be_done(schedule: Schedule, routine: Routine) {
  claim is_possible(schedule, routine) == can_be_done(routine.steps(schedule))

  positions = routine.positions()
  steps = routine.steps(schedule)
  prove every i, at in positions {
    is_supported(schedule, routine, at) == has_its_need(steps, i)
  } by {
    supported_means_it_has_its_need(schedule, routine, positions, steps, i)
  }
}

proof fn supported_means_it_has_its_need(
  schedule: Schedule,
  routine: Routine,
  positions: [Position],
  steps: [Step],
  i: Int,
) {
  require 0 <= i < positions.size and steps.size == positions.size
  require every at in 0..step_count { positions.has(at) == routine.kept[at] }
  require every j in 1..positions.size { positions[j - 1] < positions[j] }
  require every j, at in positions { steps[j] == schedule[at] }
  claim is_supported(schedule, routine, positions[i]) == has_its_need(steps, i)

  prove every j in 0..positions.size { (j < i) == (positions[j] < positions[i]) }
}

// A harmless step is never held in an answer unless a later one needs it.
pub proof fn only_a_needed_step_is_fixed(schedule: Schedule, routine: Routine, at: Position) {
  require is_possible(schedule, routine) and routine.kept[at]
  claim is_removable(schedule, routine, at) or any later in at + 1..step_count {
    routine.kept[later] and need(schedule[later]) == schedule[at]
  }
}
