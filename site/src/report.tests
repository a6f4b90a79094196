import ./attempt { Attempt }
import ./events { already_seen }
import ./library
import ./marks

const friday = library.story(5)

// Friday's second hunt, after this answer. Steps are counted from 0.
fn after(answer: List<Int>) -> Notebook {
  Attempt { answer }.restore(Notebook(friday.morning)).second_hunt() else panic("it's an answer")
}

fn tags(notebook: Notebook, routine: Routine) -> List<Text> {
  seen = already_seen(notebook, routine)
  routine.positions().filter_map(at => {
    mark = marks.at(notebook, routine, seen, at)
    if mark == :unmarked { none } else { "{at} {mark.name}" }
  })
}

test "old news names the steps that do it, unless it can't be done" {
  notebook = after([8, 10, 12, 20, 24])
  expect of_routine(friday, notebook, Routine.whole()).detail
    == "You know that she sits after “Add ear tassels” (9), then “Perch the hen” (25)."
  expect of_routine(friday, notebook, Routine.keeping([8, 24])).tone == :refused
}

// The hum at the apple would tell that one of the first six steps begins her other grudge.
test "old news that hasn't been seen shows no hum" {
  routine = Routine.keeping([2, 6, 8, 10, 12, 20, 24])
  notebook = after([8, 10, 12, 20, 24])
  expect of_routine(friday, notebook, routine).tone == :old_news and tags(notebook, routine) == []
  expect tags(notebook, Routine.whole()) == ["6 hummed", "17 stolen"]
}

test "a step is tagged as spare if a routine that's been seen is old news without it" {
  // The carrot cancels the tassels, and she doesn't hum, since the socks are already on.
  var notebook = after([8, 10, 12, 20, 24])
  routine = Routine.keeping([2, 8, 10, 12, 16, 17, 20, 24])
  expect tags(notebook, routine) == []
  notebook.replay(routine)
  expect tags(notebook, routine) == ["17 spare"]
}
