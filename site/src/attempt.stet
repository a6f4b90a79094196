// What's saved of a notebook. It only says what was tried, and the outcomes are worked out again
// when it's loaded, so an edited save can't put a false trial or answer in a notebook.
import ./notebook { Notebook, Verdict, replayed, submitted }
import ./routine { Routine }

pub data Attempt { tries: List<List<Int>> = [], answer: List<Int>? = none }

// What came of checking an answer, and how many tries that took.
pub data Receipt { verdict: Verdict, cost: Int }

// Whether this is the save of that notebook.
spec fn Attempt.records(self, notebook: Notebook) -> Bool {
  @tries.size == notebook.trials.size
    and (every i, positions in @tries { Routine.keeping(positions) == notebook.trials[i].routine })
    and if @answer is some(positions) {
      notebook.answer == Routine.keeping(positions)
    } else {
      notebook.answer is none
    }
}

fn Attempt.of(notebook: Notebook) -> Attempt {
  claim result.records(notebook)
  claim every start: Notebook {
    if start.is_blank() and notebook.began_as(start) { result.restore(start) == notebook }
  }

  Attempt {
    tries: notebook.trials.map(trial => numbers(trial.routine)),
    answer: notebook.answer.map(answer => numbers(answer)),
  }
}

fn numbers(routine: Routine) -> List<Int> {
  claim Routine.keeping(result) == routine

  routine.positions().map(at => Int(at))
}

// `start` is the notebook as it was before the first try.
pub fn Attempt.restore(self, start: Notebook) -> Notebook {
  claim result.began_as(start)
  claim every saved: Notebook {
    if start.is_blank() and saved.began_as(start) and @records(saved) { result == saved }
  }

  var notebook = copy start
  for done, positions in @tries {
    invariant every saved: Notebook {
      if start.is_blank() and saved.began_as(start) and @records(saved) {
        notebook.trials == saved.trials[..done]
      }
    }

    notebook.replay(Routine.keeping(positions))
  }

  if @answer is some(positions) { _ = notebook.submit(Routine.keeping(positions)) }
  notebook
}

// A move may come from a tab that's behind the save, so it's turned away if there's already an
// answer, if the routine is now barred as old news, or if it could now cost more than the player
// was `quoted`. So once a notebook has an answer, that and its tries are final.
pub spec fn takes_replay(notebook: Notebook, routine: Routine, quoted: Int) -> Bool {
  notebook.answer is none
    and (notebook.has_seen(routine) or not notebook.is_old_news(routine))
    and notebook.cost_to_replay(routine) <= quoted
}

pub spec fn takes_answer(notebook: Notebook, routine: Routine, quoted: Int) -> Bool {
  notebook.answer is none
    and not notebook.is_old_news(routine)
    and notebook.cost_to_submit(routine) <= quoted
}

// An attempt only grows by these two. Unless it's turned away, each does just what the notebook's
// own method does, so all that's proved of a notebook holds across saving and loading.

// Returns whether the replay may go ahead.
pub fn Attempt.replay(edit self, start: Notebook, routine: Routine, quoted: Int) -> Bool {
  proved require start.is_blank()
  spec before = (old self).restore(start)
  claim result == takes_replay(before, routine, quoted)
  claim if result { @restore(start) == replayed(before, routine) } else { self == old self }
  claim if result { @restore(start).tries() - before.tries() <= quoted }

  var notebook = @restore(start)
  if notebook.answer is not none or not notebook.may_watch(routine) { return false }
  if notebook.cost_to_replay(routine) > quoted { return false }
  notebook.replay(routine)
  self = Attempt.of(notebook)
  true
}

// Returns none if the answer was turned away unchecked.
pub fn Attempt.submit(edit self, start: Notebook, routine: Routine, quoted: Int) -> Receipt? {
  proved require start.is_blank()
  spec before = (old self).restore(start)
  claim (result is not none) == takes_answer(before, routine, quoted)
  claim if result is some(receipt) {
    (@restore(start), receipt.verdict) == submitted(before, routine)
      and receipt.cost == @restore(start).tries() - before.tries()
  } else {
    self == old self
  }

  claim if result is some(receipt) { 0 <= receipt.cost <= quoted }

  var notebook = @restore(start)
  if notebook.answer is not none or notebook.is_old_news(routine) { return none }
  if notebook.cost_to_submit(routine) > quoted { return none }
  tries_before = notebook.tries()
  verdict = notebook.submit(routine)
  self = Attempt.of(notebook)
  Receipt { verdict, cost: notebook.tries() - tries_before }
}
