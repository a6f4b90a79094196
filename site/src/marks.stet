// The small tag on a step's card. It only ever tells what the player has already been shown.
import ./events { Event }
import ./needs
import ./notebook { Notebook }
import ./routine { Position, Routine, Schedule }

pub type Mark = unmarked | stranded | hummed | stolen | matters | spare

pub fn at(notebook: Notebook, routine: Routine, seen: [Event], position: Position) -> Mark {
  if not routine.kept[position] { return :unmarked }
  if not needs.is_supported(notebook.morning.schedule, routine, position) { return :stranded }
  reaction = seen.first_where(event => event.position == position)?.reaction
  if reaction == :hummed { return :hummed }
  if reaction == :stolen { return :stolen }
  if notebook.known(routine) != :sits { return :unmarked }
  match notebook.known(routine.without(position)) {
    some(:stands) => :matters
    some(:sits) => :spare
    else => :unmarked
  }
}

pub fn text(mark: Mark, schedule: Schedule, position: Position) -> Text {
  match mark {
    :unmarked => ""
    :stranded => if needs.supplier(schedule, position) is some(at) {
      "needs {at + 1}"
    } else {
      "stuck"
    }
    :hummed => "♥ hummed"
    :stolen => "goat ate it"
    :matters => "✓ matters"
    :spare => "spare"
  }
}
