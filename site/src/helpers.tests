import ./morning { Morning }
import ./routine { Schedule, step_count }
import ./step { Step }
import ./temper { Grudge }

// A schedule that begins with these steps, and is filled up with one that never matters.
pub fn schedule_of(first: [Step]) -> Schedule {
  var schedule = [Step.pick_burrs; step_count]
  for at, step in first { schedule[at] = step }
  schedule
}

pub fn morning_of(first: [Step], grudges: [Grudge]) -> Morning {
  Morning.of(schedule_of(first), grudges) else panic("she should sit after the whole morning")
}

// Every way to pick the grudge's steps from a schedule, in order, from this position on.
pub fn occurrences(schedule: [Step], grudge: [Step], from: Int) -> List<List<Int>> {
  first = grudge.first() else return [[]]
  var found = List<List<Int>>()
  for at in from..schedule.size {
    if schedule[at] != first { continue }
    for rest in occurrences(schedule, grudge[1..], at + 1) { found.push([at] + rest) }
  }

  found
}
