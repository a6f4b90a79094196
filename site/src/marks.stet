// The small tag on a step's card. It only ever tells what the player has already been shown.
import ./events { Event }
import ./needs
import ./notebook { Notebook }
import ./routine { Position, Routine, Schedule }

pub type Mark = unmarked | stuck | hummed | stolen | matters | spare

pub fn at(notebook: Notebook, routine: Routine, seen: [Event], position: Position) -> Mark {
  spec morning = notebook.morning
  spec shorter = routine.without(position)
  claim (result == :stuck)
    == (routine.kept[position] and not needs.is_supported(morning.schedule, routine, position))

  // What a tag says is true, and has been seen or follows from the known grudge.
  claim if result is :matters | :spare {
    routine.kept[position]
      and notebook.has_seen(routine)
      and (notebook.has_seen(shorter) or notebook.is_old_news(shorter))
      and morning.sits(routine)
      and morning.sits(shorter) == (result == :spare)
  }

  claim if result == :hummed {
    any event in seen { event.position == position and event.reaction == :hummed }
  }

  claim if result == :stolen {
    any event in seen { event.position == position and event.reaction == :stolen }
  }

  if not routine.kept[position] { return :unmarked }
  if not needs.is_supported(notebook.morning.schedule, routine, position) { return :stuck }
  reaction = seen.first_where(event => event.position == position)?.reaction
  if reaction == :hummed { return :hummed }
  if reaction == :stolen { return :stolen }
  if notebook.entry(routine)?.does_sit != true { return :unmarked }
  cut = routine.without(position)
  if notebook.entry(cut) is some(trial) {
    return if trial.does_sit { :spare } else { :matters }
  }

  // Nearly every step of old news could go, which says nothing about her other grudge.
  if notebook.is_old_news(cut) and not notebook.is_old_news(routine) { :spare } else { :unmarked }
}

pub fn text(mark: Mark, schedule: Schedule, position: Position) -> Text {
  match mark {
    :unmarked => ""
    :stuck => if needs.supplier(schedule, position) is some(at) {
      "needs {at + 1}"
    } else {
      "stuck"
    }
    :hummed => "♥ hummed"
    :stolen => "goat ate it"
    :matters => "✓ matters"
    :spare => "spare"
  }
}
