import ./helpers { schedule_of }

const loading = schedule_of([:blanket, :saddle, :whistle, :basket, :melon])

test "a step is stuck without the one that it needs" {
  expect stuck(loading, Routine.keeping([0, 2, 3, 4])) == [3]
  expect stuck(loading, Routine.keeping([1, 4])) == [1, 4]
  expect is_possible(loading, Routine.keeping([0, 1, 3]))
  expect is_possible(loading, Routine.empty())
}

test "what's needed has to come earlier, and any earlier one will do" {
  schedule = schedule_of([:comb_tail, :comb_tail, :bow, :comb_tail])
  expect is_possible(schedule, Routine.keeping([0, 2]))
  expect not is_possible(schedule, Routine.keeping([2, 3]))
  expect supplier(schedule, 2) == 0
  expect is_removable(schedule, Routine.keeping([0, 1, 2]), 1)
}

test "only a step that nothing relies on is removable" {
  routine = Routine.keeping([0, 1, 2, 3])
  expect Routine.whole().positions().filter(at => is_removable(loading, routine, at)) == [2, 3]
}

test "both ways of mending follow a whole chain of needs" {
  expect with_suppliers(loading, Routine.keeping([4])).positions() == [0, 1, 3, 4]
  expect without_stuck(loading, Routine.keeping([1, 2, 3, 4])).positions() == [2]
}

test "one step is put back for two that need it, though it comes twice" {
  schedule = schedule_of([:comb_tail, :bow, :comb_tail, :bow])
  expect with_suppliers(schedule, Routine.keeping([1, 3])).positions() == [0, 1, 3]
}
