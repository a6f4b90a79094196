// What someone watching a replay sees happen at each step.
import ./morning { Morning }
import ./routine { Position, Routine }
import ./step { Step }
import ./temper

// A treat is `eaten` if it changes nothing, and `hummed` if it cancels a grievance.
pub type Reaction = none_shown | eaten | hummed | stolen

pub data Event { key position: Position, step: Step, reaction: Reaction }

pub fn events(morning: Morning, routine: Routine) -> List<Event> {
  steps = routine.steps(morning.schedule)
  var seen = List<Event>()
  for i, position in routine.positions() {
    seen.push(Event { position, step: steps[i], reaction: reaction(morning, steps, i) })
  }

  seen
}

fn reaction(morning: Morning, steps: [Step], at: Size) -> Reaction {
  if temper.is_stolen(steps, at) { return :stolen }
  if temper.is_forgiving(morning.grudges, steps, at) { return :hummed }
  if temper.is_eaten(steps, at) { :eaten } else { :none_shown }
}
