import ./needs
import ./routine { Position, Routine, Schedule, step_count }
import ./temper { Grudge }

// One puzzle: what was done that morning, and what the llama can't stand.
pub type Morning { pub readonly schedule: Schedule, pub readonly grudges: List<Grudge> }
  // The whole morning really can be carried out, and really does make her sit.
  claim needs.is_possible(@schedule, Routine.whole())
  claim temper.sits(@grudges, Routine.whole().steps(@schedule))

pub fn Morning.of(schedule: Schedule, grudges: [Grudge]) -> Morning? {
  whole = Routine.whole()
  if not needs.is_possible(schedule, whole) { return none }
  if not temper.sits(grudges, whole.steps(schedule)) { return none }
  Morning { schedule, grudges }
}

pub fn Morning.allows(self, routine: Routine) -> Bool { needs.is_possible(@schedule, routine) }

pub fn Morning.can_remove(self, routine: Routine, at: Position) -> Bool {
  needs.is_removable(@schedule, routine, at)
}

pub fn Morning.sits(self, routine: Routine) -> Bool {
  temper.sits(@grudges, routine.steps(@schedule))
}

// An answer counts only if she sits, and removing any one removable step makes her stand.
pub spec fn is_answer(morning: Morning, routine: Routine) -> Bool {
  morning.allows(routine) and morning.sits(routine) and every at in 0..step_count {
    if morning.can_remove(routine, at) { not morning.sits(routine.without(at)) }
  }
}
