// What someone watching a replay sees happen at each step.
import ./morning { Morning }
import ./notebook { Notebook }
import ./routine { Position, Routine }
import ./step { Step }
import ./temper

// A treat is `hummed` if it cancels a grudge while none is complete. Any other that she gets is
// just `eaten`.
pub type Reaction = none_shown | eaten | hummed | stolen

pub data Event { key position: Position, step: Step, reaction: Reaction }

pub fn events(morning: Morning, routine: Routine) -> List<Event> {
  spec performed = routine.steps(morning.schedule)
  claim result.map(event => event.position) == routine.positions()
  claim result.map(event => event.step) == performed
  claim every i, event in result {
    event.step == morning.schedule[event.position]
      and event.reaction == true_reaction(morning, performed, i)
  }

  steps = routine.steps(morning.schedule)
  var seen = List<Event>()
  for i, position in routine.positions() {
    seen.push(Event { position, step: steps[i], reaction: reaction(morning, steps, i) })
  }

  seen
}

// What has been seen to happen in this routine, which is nothing until it's been tried.
pub fn already_seen(notebook: Notebook, routine: Routine) -> List<Event> {
  claim if notebook.has_seen(routine) {
    result == events(notebook.morning, routine)
  } else {
    result.is_empty()
  }

  if notebook.entry(routine) is not none { events(notebook.morning, routine) } else { [] }
}

spec fn true_reaction(morning: Morning, steps: [Step], at: Int) -> Reaction {
  if temper.she_hums(morning.grudges, steps, at) {
    :hummed
  } else if temper.she_eats(steps, at) {
    :eaten
  } else if temper.goat_takes(steps, at) {
    :stolen
  } else {
    :none_shown
  }
}

fn reaction(morning: Morning, steps: [Step], at: Size) -> Reaction {
  if temper.is_stolen(steps, at) { return :stolen }
  if temper.is_hummed(morning.grudges, steps, at) { return :hummed }
  if temper.is_eaten(steps, at) { :eaten } else { :none_shown }
}
