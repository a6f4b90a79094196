import ./helpers { morning_of }

const noisy = morning_of([:halter, :whistle, :bell, :goat, :apple, :sneeze], [[:bell, :sneeze]])

test "only a new, possible routine costs a try" {
  var notebook = Notebook(noisy)
  expect notebook.replay(Routine.whole()) == :sits
  expect notebook.replay(Routine.keeping([2, 5])) == :impossible
  expect notebook.tries() == 0
  expect notebook.replay(Routine.keeping([0, 2])) == :stands
  expect notebook.replay(Routine.keeping([0, 2])) == :stands
  expect notebook.tries() == 1
}

test "she doesn't carry a grudge from one trial to the next" {
  var notebook = Notebook(noisy)
  expect notebook.replay(Routine.keeping([0, 2])) == :stands
  expect notebook.replay(Routine.keeping([5])) == :stands
}

test "an answer keeps a harmless step that another one needs" {
  var notebook = Notebook(noisy)
  answer = Routine.keeping([0, 2, 5])
  expect notebook.cost_to_submit(answer) == 3
  expect notebook.submit(answer) == :accepted
  expect notebook.answer == answer
  expect notebook.trials.map(trial => trial.routine.positions()) == [[0, 2, 5], [0, 5], [0, 2]]
}

test "a wrong answer is refused, with the reason" {
  var notebook = Notebook(noisy)
  expect notebook.submit(Routine.keeping([2, 5])) == :impossible
  expect notebook.submit(Routine.keeping([0, 2, 4, 5])) == :stands
  expect notebook.submit(Routine.keeping([0, 2, 3, 4, 5])) == :spare(4)
  expect notebook.submit(Routine.empty()) == :stands
  expect notebook.answer is none
}

test "an answer that the notebook already refutes is refused for free" {
  var notebook = Notebook(noisy)
  notebook.replay(Routine.keeping([0, 2, 5, 9]))
  notebook.replay(Routine.keeping([0, 2, 5]))
  expect notebook.cost_to_submit(Routine.keeping([0, 2, 5, 9])) == 0
  expect notebook.submit(Routine.keeping([0, 2, 5, 9])) == :spare(9)
  expect notebook.tries() == 2
  expect notebook.shortest_sit().positions() == [0, 2, 5]
}

type Early = Int where 0 <= it < 7

// Starting from the answer keeps many of the generated routines close to it.
fn near_answer(flips: [Early]) -> Routine {
  var routine = Routine.keeping([0, 2, 5])
  for at in flips { routine.kept[at] = not routine.kept[at] }
  routine
}

test "an answer never costs more than was quoted" (earlier: List<List<Early>>, last: List<Early>) {
  var notebook = Notebook(noisy)
  for flips in earlier { notebook.replay(near_answer(flips)) }
  (before, quoted) = (notebook.tries(), notebook.cost_to_submit(near_answer(last)))
  verdict = notebook.submit(near_answer(last))
  expect notebook.tries() - before <= quoted
  if verdict == :accepted { expect notebook.tries() - before == quoted }
}
