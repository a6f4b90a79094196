// Tells how the whole morning went, whatever the answer was. It draws on all of her grudges.
import ./morning { Morning }
import ./report { step_name }
import ./routine { Position, Routine, Schedule, step_count }
import ./temper

// What happened at a step. A treat that made her hum made up for some earlier ones.
pub type Turn = made_up_for(List<Position>) | stolen | made_up_her_mind

pub data Line { key position: Position, turn: Turn }

// Whether a grudge is complete after this many steps.
spec fn has_decided(morning: Morning, done: Int) -> Bool {
  temper.completes_any(morning.grudges, morning.schedule[..done])
}

// Just the steps that count toward some grudge as this treat is offered, once each and in order.
spec fn names_what_counted(morning: Morning, treat: Position, named: [Position]) -> Bool {
  (every i in 1..named.size { named[i - 1] < named[i] }) and every place in 0..step_count {
    named.has(place) == any grudge in morning.grudges {
      temper.slights(grudge, morning.schedule[..treat]).has(place)
    }
  }
}

spec fn is_true(morning: Morning, line: Line) -> Bool {
  at = line.position
  not has_decided(morning, at) and match line.turn {
    :made_up_for(named) => temper.she_hums(morning.grudges, morning.schedule, at)
      and not named.is_empty()
      and names_what_counted(morning, at, named)
    :stolen => temper.goat_takes(morning.schedule, at)
    :made_up_her_mind => has_decided(morning, at + 1)
  }
}

pub fn lines(morning: Morning) -> List<Line> {
  claim every line in result { is_true(morning, line) }

  // They're in order, and none comes twice. Only a grudge that ends in a treat can share its step.
  claim every i in 1..result.size {
    result[i - 1].turn != :made_up_her_mind
      and (result[i - 1].position < result[i].position
        or (result[i - 1].position == result[i].position and result[i].turn == :made_up_her_mind))
  }

  // It ends where she makes up her mind, and leaves out no hum, and no theft until then.
  claim result.last() is some(last) and last.turn == :made_up_her_mind
  claim every at in 0..step_count {
    if temper.she_hums(morning.grudges, morning.schedule, at) {
      any line in result { line.position == at and line.turn is :made_up_for(_) }
    }
  }

  claim every at in 0..step_count {
    if temper.goat_takes(morning.schedule, at) and not has_decided(morning, at) {
      any line in result { line.position == at and line.turn == :stolen }
    }
  }

  proof the_whole_morning_is_the_schedule(morning.schedule)
  var told = List<Line>()
  for position in 0..step_count {
    invariant not has_decided(morning, position)

    if temper.is_stolen(morning.schedule, position) {
      told.push(Line { position, turn: :stolen })
    } else if temper.is_hummed(morning.grudges, morning.schedule, position) {
      told.push(Line { position, turn: :made_up_for(counted_before(morning, position)) })
    }

    if temper.sits(morning.grudges, morning.schedule[..=position]) {
      told.push(Line { position, turn: :made_up_her_mind })
      prove every later in position + 1..step_count { has_decided(morning, later) } by {
        temper.stays_offended(morning.grudges, morning.schedule[..later], position + 1)
      }

      break
    }
  }

  told
}

fn counted_before(morning: Morning, treat: Position) -> List<Position> {
  claim names_what_counted(morning, treat, result)
  claim if temper.she_hums(morning.grudges, morning.schedule, treat) { not result.is_empty() }

  earlier = morning.schedule[..treat]
  Routine.keeping(morning.grudges.flat_map(grudge => temper.slights(grudge, earlier))).positions()
}

// The lines speak of the schedule, and a replay of its kept steps. With all kept, those are the
// same.
pub proof fn the_whole_morning_is_the_schedule(schedule: Schedule) {
  claim Routine.whole().steps(schedule) == schedule[..]
  claim every i, position in Routine.whole().positions() { position == i }
}

pub fn Line.text(self, schedule: Schedule) -> Text {
  name = step_name(schedule, @position)
  match @turn {
    :made_up_for(slights) =>
      "{name} made up for {listed(slights.map(at => step_name(schedule, at)))}."
    :stolen => "The goat took {name}."
    :made_up_her_mind => "She made up her mind at {name}."
  }
}

fn listed(names: [Text]) -> Text {
  require not names.is_empty()

  last = names.size - 1
  if last == 0 { names[0] } else { "{names[..last].join(", ")} and {names[last]}" }
}
