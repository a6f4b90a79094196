import ./needs
import ./routine { Position, Routine, Schedule, step_count }
import ./temper { Grudge }

// One puzzle: what was done that morning, and what the llama can't stand.
pub type Morning { pub readonly schedule: Schedule, pub readonly grudges: List<Grudge> }
  // The whole morning really can be carried out, and really does make her sit.
  claim needs.is_possible(@schedule, Routine.whole())
  claim temper.sits(@grudges, Routine.whole().steps(@schedule))

pub fn Morning.of(schedule: Schedule, grudges: [Grudge]) -> Morning? {
  whole = Routine.whole()
  if not needs.is_possible(schedule, whole) { return none }
  if not temper.sits(grudges, whole.steps(schedule)) { return none }
  Morning { schedule, grudges }
}

pub fn Morning.allows(self, routine: Routine) -> Bool { needs.is_possible(@schedule, routine) }

pub fn Morning.can_remove(self, routine: Routine, at: Position) -> Bool {
  needs.is_removable(@schedule, routine, at)
}

pub fn Morning.sits(self, routine: Routine) -> Bool {
  temper.sits(@grudges, routine.steps(@schedule))
}

// The grudge that a comic of this routine blames. If it completes several, that's her first.
pub fn Morning.blamed(self, routine: Routine) -> Grudge? {
  claim (result is none) == not @sits(routine)
  claim if result is some(grudge) {
    @grudges.has(grudge) and temper.completes(grudge, routine.steps(@schedule))
  }

  steps = routine.steps(@schedule)
  @grudges.first_where(grudge => temper.is_offended(grudge, steps))
}

// An answer counts only if she sits, and removing any one removable step makes her stand.
pub spec fn is_answer(morning: Morning, routine: Routine) -> Bool {
  morning.allows(routine) and morning.sits(routine) and every at in 0..step_count {
    if morning.can_remove(routine, at) { not morning.sits(routine.without(at)) }
  }
}

// The claims about tries and answers are written with these three methods, so here is what each
// means, in terms of the steps that are performed.
pub proof fn methods_follow_the_rules(morning: Morning, routine: Routine, at: Position) {
  spec performed = routine.steps(morning.schedule)
  spec shorter = routine.without(at).steps(morning.schedule)
  claim morning.allows(routine) == needs.can_be_done(performed)
  claim morning.can_remove(routine, at) == (routine.kept[at] and needs.can_be_done(shorter))
  claim morning.sits(routine) == temper.completes_any(morning.grudges, performed)

  needs.possible_means_it_can_be_done(morning.schedule, routine)
}
