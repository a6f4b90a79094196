import ./helpers { morning_of }

const noisy = morning_of([:halter, :whistle, :bell, :goat, :apple, :sneeze], [[:bell, :sneeze]])

test "only a new, possible routine costs a try" {
  var notebook = Notebook(noisy)
  expect notebook.replay(Routine.whole()) == :sits
  expect notebook.replay(Routine.keeping([2, 5])) == :impossible
  expect notebook.tries() == 0
  expect notebook.replay(Routine.keeping([0, 2])) == :stands
  expect notebook.replay(Routine.keeping([0, 2])) == :stands
  expect notebook.tries() == 1
}

test "she doesn't carry a grudge from one trial to the next" {
  var notebook = Notebook(noisy)
  expect notebook.replay(Routine.keeping([0, 2])) == :stands
  expect notebook.replay(Routine.keeping([5])) == :stands
}

test "an answer keeps a harmless step that another one needs" {
  var notebook = Notebook(noisy)
  answer = Routine.keeping([0, 2, 5])
  expect notebook.cost_to_submit(answer) == 3
  expect notebook.submit(answer) == :accepted
  expect notebook.answer == answer
  expect notebook.trials.map(trial => trial.routine.positions()) == [[0, 2, 5], [0, 5], [0, 2]]
}

test "a wrong answer is refused, with the reason" {
  var notebook = Notebook(noisy)
  expect notebook.submit(Routine.keeping([2, 5])) == :impossible
  expect notebook.submit(Routine.keeping([0, 2, 4, 5])) == :stands
  expect notebook.submit(Routine.keeping([0, 2, 3, 4, 5])) == :spare(4)
  expect notebook.submit(Routine.empty()) == :stands
  expect notebook.answer is none
}

test "an answer that the notebook already refutes is refused for free" {
  var notebook = Notebook(noisy)
  notebook.replay(Routine.keeping([0, 2, 5, 9]))
  notebook.replay(Routine.keeping([0, 2, 5]))
  expect notebook.cost_to_submit(Routine.keeping([0, 2, 5, 9])) == 0
  expect notebook.submit(Routine.keeping([0, 2, 5, 9])) == :spare(9)
  expect notebook.tries() == 2
  expect notebook.shortest_sit() == Routine.keeping([0, 2, 5])
}

type Early = Int where 0 <= it < 7

// Starting from the answer keeps many of the generated routines close to it.
fn near_answer(flips: [Early]) -> Routine {
  var routine = Routine.keeping([0, 2, 5])
  for at in flips { routine.kept[at] = not routine.kept[at] }
  routine
}

test "an answer never costs more than was quoted" (tried: List<List<Early>>, last: List<Early>) {
  var notebook = Notebook(noisy)
  for flips in tried { notebook.replay(near_answer(flips)) }
  (before, quoted) = (notebook.tries(), notebook.cost_to_submit(near_answer(last)))
  verdict = notebook.submit(near_answer(last))
  expect notebook.tries() - before <= quoted
  if verdict == :accepted { expect notebook.tries() - before == quoted }
}

// The whistle and the sneeze are one grudge, and the hat and the photo are the other.
const touchy = morning_of(
  [:whistle, :hat, :goat, :apple, :sneeze, :photo, :sneeze],
  [[:whistle, :sneeze], [:hat, :photo]],
)

// The second hunt, after these tries and then the whistle and the first sneeze as the answer.
fn second_hunt_after(tries: [List<Int>]) -> Notebook {
  var first = Notebook(touchy)
  for positions in tries { first.replay(Routine.keeping(positions)) }
  expect first.second_hunt() is none
  expect first.submit(Routine.keeping([0, 4])) == :accepted
  first.second_hunt() else panic("it's solved")
}

test "a second hunt counts from 0, and the first's routines are free" {
  var notebook = second_hunt_after([[1], [1, 5]])
  expect notebook.known_grudge == touchy.grudges[0] and notebook.first_hunt.size == 5
  expect notebook.replay(Routine.keeping([1])) == :stands and notebook.tries() == 0
  expect notebook.cost_to_submit(Routine.keeping([1, 5])) == 1
  expect notebook.submit(Routine.keeping([1, 5])) == :accepted and notebook.tries() == 1
}

test "old news is whatever completes the known grudge, with treats and the goat counted" {
  notebook = second_hunt_after([])
  expect notebook.old_news(Routine.keeping([0, 1, 6])) == [0, 6]
  expect notebook.old_news(Routine.keeping([0, 3, 4])) is none
  expect notebook.old_news(Routine.keeping([0, 2, 3, 4, 6])) == [0, 4]
  expect notebook.old_news(Routine.keeping([1, 5])) is none
}

test "old news is free, is never the answer, and can only be watched if it's been seen" {
  var notebook = second_hunt_after([])
  (seen, unseen) = (Routine.keeping([0, 4]), Routine.keeping([0, 6]))
  for routine in [seen, unseen, Routine.whole()] {
    expect notebook.cost_to_replay(routine) == 0 and notebook.cost_to_submit(routine) == 0
    expect notebook.replay(routine) == :sits and notebook.submit(routine) == :old_news
    expect notebook.may_watch(routine) == (routine != unseen)
  }

  expect notebook.tries() == 0 and notebook.answer is none
}

test "a step is spare if the answer is old news without it" {
  var notebook = Notebook.knowing(
    morning_of([:whistle, :apple, :hat, :sneeze, :photo], touchy.grudges),
    touchy.grudges[0],
  )
  answer = Routine.keeping([0, 1, 2, 3, 4])
  expect notebook.cost_to_submit(answer) == 1
  expect notebook.submit(answer) == :spare(1) and notebook.tries() == 1
}

test "the shortest sit passes over old news, in both hunts' tries" {
  expect second_hunt_after([]).shortest_sit() is none
  var notebook = second_hunt_after([[1, 4, 5, 6]])
  expect notebook.shortest_sit() == Routine.keeping([1, 4, 5, 6])
  notebook.replay(Routine.keeping([1, 4, 5]))
  expect notebook.shortest_sit() == Routine.keeping([1, 4, 5])
}
