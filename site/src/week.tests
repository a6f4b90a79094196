import ./events { events }
import ./routine { Routine }
import ./search { search }

test "neither half of a morning makes her sit" {
  for story in week {
    (first, second) = Routine.whole().halves()
    expect not story.morning.sits(first) and not story.morning.sits(second)
  }
}

test "on Wednesday, an early pat only counts once the treats after it have gone" {
  expect not wednesday.morning.sits(Routine.whole().without(13))
  expect wednesday.morning.sits(Routine.whole().without(13).without(11))
}

test "on Thursday she stands without the goat, though he's no part of the cause" {
  expect not thursday.morning.sits(Routine.whole().without(8))
  expect thursday.morning.sits(Routine.whole().without(8).without(16))
}

test "on Friday the short cause only shows once the apple has gone" {
  expect not friday.morning.sits(Routine.whole().without(24))
  expect friday.morning.sits(Routine.whole().without(24).without(6))
}

test "the search finds each intended cause, and sets a score that can be beaten" {
  notebooks = week.map(story => search(story.morning))
  answers = notebooks.filter_map(notebook => notebook.answer?.positions())
  expect answers == [[9, 21], [6, 10, 12, 14, 23], [8, 19, 26], [4, 12, 21], [2, 16]]
  expect notebooks.map(notebook => notebook.tries()) == [19, 29, 26, 26, 18]
}

fn hums_on_friday(cards: [Int]) -> List<Int> {
  seen = events(friday.morning, Routine.keeping(cards.map(card => card - 1)))
  seen.filter(event => event.reaction == :hummed).map(event => event.position + 1)
}

// These are numbered as on the cards: toenails 3, tassels 9, socks 17 and the carrot 18.
test "on Friday she hums at the carrot, unless her other grudge is already complete" {
  expect hums_on_friday([9, 18]) == [18]
  expect hums_on_friday([3, 9, 18]) == [18]
  expect hums_on_friday([3, 9, 17, 18]) == []
}
