import ./library
import ./search { search }

test "a notebook comes back as it was saved" (number: library.Number) {
  notebook = search(library.story(number).morning)
  expect Attempt.of(notebook).restore(Notebook(notebook.morning)) == notebook
}

test "a forged answer isn't believed" {
  expect Attempt { answer: [9] }.restore(Notebook(library.story(1).morning)).answer is none
}

test "an edited save's impossible, repeated and unknown steps add no tries" {
  tries: List<List<Int>> = [[13], [9, 21], [21, 9, 9], [9, 21, 30, -1]]
  notebook = Attempt { tries }.restore(Notebook(library.story(1).morning))
  expect notebook.trials.map(trial => trial.routine.positions()) == [[9, 21]]
}

test "a true answer that's written into a save is still charged for its checks" {
  notebook = Attempt { answer: [9, 21] }.restore(Notebook(library.story(1).morning))
  expect notebook.answer == Routine.keeping([9, 21]) and notebook.tries() == 3
}

// Friday's second hunt, after the toenails and the socks.
fn friday_again() -> Notebook {
  first = Attempt { answer: [2, 16] }.restore(Notebook(library.story(5).morning))
  first.second_hunt() else panic("it's solved")
}

test "an edited save can't win a second hunt with the known grudge, or be charged for old news" {
  notebook = Attempt { tries: [[0, 2, 16], [2], [0]], answer: [2, 16] }.restore(friday_again())
  expect notebook.answer is none and notebook.tries() == 1
}

test "old news is turned away, unless it's a replay of what's been seen" {
  var attempt = Attempt {}
  expect attempt.replay(friday_again(), Routine.keeping([2, 16]), 0)
  expect not attempt.replay(friday_again(), Routine.keeping([0, 2, 16]), 9)
  expect attempt.submit(friday_again(), Routine.keeping([2, 16]), 9) is none
  expect attempt == Attempt {}
}
