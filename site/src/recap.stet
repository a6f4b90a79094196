// Tells how the whole morning went, whatever the answer was. It draws on all of her grudges.
import ./morning { Morning }
import ./report { step_name }
import ./routine { Position, Routine, Schedule, step_count }
import ./temper

// What happened at a step. A treat that made her hum made up for some earlier ones.
pub type Turn = made_up_for(List<Position>) | stolen | made_up_her_mind

pub data Line { key position: Position, turn: Turn }

pub fn lines(morning: Morning) -> List<Line> {
  var told = List<Line>()
  for position in 0..step_count {
    if temper.is_stolen(morning.schedule, position) {
      told.push(Line { position, turn: :stolen })
    } else if temper.is_forgiving(morning.grudges, morning.schedule, position) {
      told.push(Line { position, turn: :made_up_for(counted_before(morning, position)) })
    }

    if temper.sits(morning.grudges, morning.schedule[..=position]) {
      told.push(Line { position, turn: :made_up_her_mind })
      break
    }
  }

  told
}

// The steps that count toward any of her grudges as this treat is offered.
fn counted_before(morning: Morning, treat: Position) -> List<Position> {
  earlier = morning.schedule[..treat]
  Routine.keeping(morning.grudges.flat_map(grudge => temper.slights(grudge, earlier))).positions()
}

pub fn Line.text(self, schedule: Schedule) -> Text {
  name = step_name(schedule, @position)
  match @turn {
    :made_up_for(slights) =>
      "{name} made up for {listed(slights.map(at => step_name(schedule, at)))}."
    :stolen => "The goat took {name}."
    :made_up_her_mind => "She made up her mind at {name}."
  }
}

fn listed(names: [Text]) -> Text {
  require not names.is_empty()

  last = names.size - 1
  if last == 0 { names[0] } else { "{names[..last].join(", ")} and {names[last]}" }
}
