import ./helpers { schedule_of }

test "a trial keeps the original order, however its steps were picked" {
  schedule = schedule_of([:sneeze, :hat, :photo, :sneeze])
  routine = Routine.keeping([3, 1, 2, 1])
  expect routine.steps(schedule) == [:hat, :photo, :sneeze]
  expect routine.size() == 3
  expect routine.without(2).positions() == [1, 3]
}

expect Routine.keeping([-1, 30]) == Routine.empty()
expect Routine.whole().size() == 30
expect Routine.keeping([2, 7, 29]).halves() == (Routine.keeping([2, 7]), Routine.keeping([29]))
expect Routine.empty().with_run(4, 2, true).positions() == [2, 3, 4]
