import ./helpers { morning_of }
import ./step { Step }

test "it starts with the two halves, and isn't stopped when both stand" {
  var steps = List.filled(30, Step.whistle)
  (steps[3], steps[26]) = (:hat, :photo)
  notebook = search(morning_of(steps, [[:hat, :photo]]))
  expect notebook.trials[0].routine.positions().last() == 14
  expect notebook.trials[1].routine.positions().first() == 15
  expect not notebook.trials[0].does_sit and not notebook.trials[1].does_sit
  expect notebook.answer == Routine.keeping([3, 26])
}

test "it keeps what the cause needs, and drops the goat once the treat has gone" {
  morning =
    morning_of([:halter, :bell, :apple, :goat, :whistle, :carrot, :sneeze], [[:whistle, :sneeze]])
  expect search(morning).answer == Routine.keeping([4, 6])
  morning_with_needs = morning_of([:halter, :goat, :bell, :apple, :sneeze], [[:bell, :sneeze]])
  expect search(morning_with_needs).answer == Routine.keeping([0, 2, 4])
}

test "it copes with a cause of one step, and of all thirty" {
  expect search(morning_of([:sneeze], [[:sneeze]])).answer == Routine.keeping([0])
  every_step = List.filled(30, Step.pick_burrs)
  expect search(morning_of([], [every_step])).answer == Routine.whole()
}
