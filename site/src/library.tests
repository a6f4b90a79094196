import ./routine { Routine }
import ./search { search }

expect [story(1).title, story(5).title, story(6).title] == ["Monday", "Friday", "Stray 6"]
expect [after(1), after(5), after(998), after(999)] == [2, 6, 999, 6]

test "every morning can be made and solved, and halving alone solves none" {
  set_time_limit(120s)
  for number in 1..=last_number {
    told = story(number)
    answer = search(told.morning).answer else panic("morning {number} wasn't solved")
    expect 2 <= answer.size() <= 6
    expect told.morning.grudges.all(grudge => told.morals.has(grudge))
    (first, second) = Routine.whole().halves()
    expect not told.morning.sits(first) and not told.morning.sits(second)
  }
}

// Links and saved games only name a morning by its number.
test "a stray's morning doesn't change" {
  morning = story(6).morning
  expect morning.schedule[..6]
    == [:comb_tail, :wash_face, :brush_neck, :carrot, :sneeze, :fly_spray]
  expect morning.grudges == [[:photo, :cinch], [:sneeze, :pan]]
}
