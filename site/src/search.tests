import random
import ./helpers { morning_of, occurrences, schedule_of }
import ./library
import ./step { Step, need }

test "it starts with the two halves, and isn't stopped when both stand" {
  var steps = List.filled(30, Step.whistle)
  (steps[3], steps[26]) = (:hat, :photo)
  notebook = search(morning_of(steps, [[:hat, :photo]]))
  expect notebook.trials[0].routine.positions().last() == 14
  expect notebook.trials[1].routine.positions().first() == 15
  expect not notebook.trials[0].does_sit and not notebook.trials[1].does_sit
  expect notebook.answer == Routine.keeping([3, 26])
}

test "it keeps what the cause needs, and drops the goat once the treat has gone" {
  morning =
    morning_of([:halter, :bell, :apple, :goat, :whistle, :carrot, :sneeze], [[:whistle, :sneeze]])
  expect search(morning).answer == Routine.keeping([4, 6])
  morning_with_needs = morning_of([:halter, :goat, :bell, :apple, :sneeze], [[:bell, :sneeze]])
  expect search(morning_with_needs).answer == Routine.keeping([0, 2, 4])
}

test "it copes with a cause of one step, and of all thirty" {
  expect search(morning_of([:sneeze], [[:sneeze]])).answer == Routine.keeping([0])
  every_step = List.filled(30, Step.pick_burrs)
  expect search(morning_of([], [every_step])).answer == Routine.whole()
}

test "the second search leaves out the treats and the known grudge, and pays for each lead" {
  friday = library.story(5).morning
  found = search_again(friday, [:trim_toes, :socks]) else panic("she minds the hen too")
  expect found.first_hunt.is_empty() and found.answer == Routine.keeping([8, 10, 12, 20, 24])
  expect Routine.whole().positions().filter(at => not found.trials[0].routine.kept[at])
    == [2, 6, 17, 27]

  // Both grudges have the sneeze, so she stands after the first lead, which leaves that out.
  shared = morning_of([:sneeze, :hat, :photo], [[:sneeze, :hat], [:sneeze, :photo]])
  second = search_again(shared, [:sneeze, :hat]) else panic("she minds the photo too")
  expect second.trials[..2].map(trial => trial.does_sit) == [false, true]
  expect second.answer == Routine.keeping([0, 2])
}

test "a grudge that only a treat can part from the known one isn't there to find" {
  morning = morning_of([:halter, :apple, :bell, :photo], [[:halter, :bell], [:bell, :photo]])
  expect Notebook.knowing(morning, [:halter, :bell]).old_news(Routine.keeping([0, 1, 2, 3])) is none
  expect morning.sits(Routine.keeping([0, 1, 2, 3]))
  expect search_again(morning, [:halter, :bell]) is none
}

// Whether a first hunt would accept the routine, and it doesn't complete the known grudge.
fn is_other_answer(morning: Morning, known_grudge: Grudge, routine: Routine) -> Bool {
  var notebook = Notebook(morning)
  notebook.submit(routine) == :accepted
    and not temper.is_offended(known_grudge, routine.steps(morning.schedule))
}

// An answer is a grudge's steps and what they need, and in these mornings no needed step comes
// twice.
test "on every morning, the second search ends in an answer exactly when there's another" {
  set_time_limit(120s)
  for number in 1..=library.last_number {
    morning = library.story(number).morning
    needed = morning.schedule.filter_map(step => need(step))
    expect needed.all(step => morning.schedule.count(other => other == step) == 1)
    candidates = morning.grudges
      .flat_map(grudge => occurrences(morning.schedule, grudge, 0))
      .map(places => needs.with_suppliers(morning.schedule, Routine.keeping(places)))
    for known_grudge in morning.grudges {
      others = candidates.filter(routine => is_other_answer(morning, known_grudge, routine))
      if search_again(morning, known_grudge)?.answer is some(answer) {
        expect others.has(answer)
      } else {
        expect others.is_empty()
      }
    }
  }
}

// This takes nothing for granted about what an answer looks like, and tries every routine.
test "on a short morning, it finds another answer exactly when any routine is one" {
  set_time_limit(120s)
  suspects: List<Step> = [:halter, :bell, :lead, :sneeze, :photo]
  choices = suspects + [Step.goat, :apple, :carrot]
  var rng = random.new(14), offered = 0, refused = 0
  while offered < 150 or refused < 150 {
    steps = List.filled_by(8, _ => choices[rng.below(choices.size)])
    known_grudge: Grudge = rng.sample(suspects, 2)
    other: Grudge = rng.sample(suspects, rng.between(2, 3))
    morning = Morning.of(schedule_of(steps), [known_grudge, other]) else continue
    if occurrences(steps, other, 0).is_empty() { continue }
    has_other = any bits in 0..256 {
      is_other_answer(morning, known_grudge, Routine.keeping(places_of(bits)))
    }

    expect (search_again(morning, known_grudge) is not none) == has_other
    if has_other { offered += 1 } else { refused += 1 }
  }
}

fn places_of(bits: Int) -> List<Int> {
  [0, 1, 2, 3, 4, 5, 6, 7].filter(at => (bits >> at) % 2 == 1)
}
