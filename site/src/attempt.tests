import ./library
import ./search { search }

test "a notebook comes back as it was saved" (number: library.Number) {
  notebook = search(library.story(number).morning)
  expect Attempt.of(notebook).restore(notebook.morning) == notebook
}

test "a forged answer isn't believed" {
  expect Attempt { answer: [9] }.restore(library.story(1).morning).answer is none
}

test "an edited save's impossible, repeated and unknown steps add no tries" {
  tries: List<List<Int>> = [[13], [9, 21], [21, 9, 9], [9, 21, 30, -1]]
  notebook = Attempt { tries }.restore(library.story(1).morning)
  expect notebook.trials.map(trial => trial.routine.positions()) == [[9, 21]]
}

test "a true answer that's written into a save is still charged for its checks" {
  notebook = Attempt { answer: [9, 21] }.restore(library.story(1).morning)
  expect notebook.answer == Routine.keeping([9, 21]) and notebook.tries() == 3
}
