import ./helpers { occurrences }
import ./library
import ./needs
import ./notebook { Notebook }
import ./search { search }
import ./step { need }

test "her temper rises with each slight, and not with the steps that hold them up" {
  comic = tell(library.story(2), Routine.keeping([6, 10, 12, 14, 23]))
  expect comic.panels.map(panel => panel.is_slight) == [false, true, false, false, true]
  expect comic.panels.map(panel => panel.scene.mood) == [:calm, :wary, :calm, :calm, :cross]
  expect comic.panels[2].scene.done == [:halter, :bell, :blanket]
}

test "the moral is that of the grudge that was found" {
  friday = library.story(5)
  expect tell(friday, Routine.keeping([2, 16])).moral.contains("pedicure")
  expect tell(friday, Routine.keeping([8, 10, 12, 20, 24])).moral.contains("chicken")
}

test "a panel that isn't a slight is needed by a later one" (number: library.Number) {
  story = library.story(number)
  panels = tell(story, search(story.morning).answer else panic("it's solved")).panels
  for i, panel in panels {
    expect panel.is_slight or panels[i + 1..].any(later => need(later.step) == panel.step)
  }
}

// The search finds only one answer, and a player may find any.
test "every answer to every morning has a comic, which blames each step that could be left out" {
  set_time_limit(120s)
  var told = 0
  for number in 1..=library.last_number {
    story = library.story(number)
    morning = story.morning
    for places in morning.grudges.flat_map(grudge => occurrences(morning.schedule, grudge, 0)) {
      answer = needs.with_suppliers(morning.schedule, Routine.keeping(places))
      var notebook = Notebook(morning)
      if notebook.submit(answer) != :accepted { continue }
      told += 1
      for panel in tell(story, answer).panels {
        expect panel.is_slight or not morning.can_remove(answer, panel.position)
      }
    }
  }

  expect told == 2446
}
