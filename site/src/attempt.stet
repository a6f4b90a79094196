// What's saved of a notebook. It only says what was tried, and the outcomes are worked out again
// when it's loaded, so an edited save can't put a false trial or answer in a notebook.
import json { Json }
import ./morning { Morning }
import ./notebook { Notebook, Verdict }
import ./routine { Routine }

pub data Attempt { tries: List<List<Int>> = [], answer: List<Int>? = none }
pub Attempt is Json

// What came of checking an answer, and how many tries that took.
pub data Receipt { verdict: Verdict, cost: Int }

// Whether this is the save of that notebook.
spec fn Attempt.records(self, notebook: Notebook) -> Bool {
  @tries.size == notebook.trials.size
    and (every i, positions in @tries { Routine.keeping(positions) == notebook.trials[i].routine })
    and if @answer is some(positions) {
      notebook.answer == Routine.keeping(positions)
    } else {
      notebook.answer is none
    }
}

fn Attempt.of(notebook: Notebook) -> Attempt {
  claim result.records(notebook)
  claim result.restore(notebook.morning) == notebook

  Attempt {
    tries: notebook.trials.map(trial => numbers(trial.routine)),
    answer: notebook.answer.map(answer => numbers(answer)),
  }
}

fn numbers(routine: Routine) -> List<Int> {
  claim Routine.keeping(result) == routine

  routine.positions().map(at => Int(at))
}

pub fn Attempt.restore(self, morning: Morning) -> Notebook {
  claim result.morning == morning
  claim every saved: Notebook {
    if saved.morning == morning and @records(saved) { result == saved }
  }

  var notebook = Notebook(morning)
  for done, positions in @tries {
    invariant every saved: Notebook {
      if saved.morning == morning and @records(saved) { notebook.trials == saved.trials[..done] }
    }

    notebook.replay(Routine.keeping(positions))
  }

  if @answer is some(positions) { _ = notebook.submit(Routine.keeping(positions)) }
  notebook
}

// Once a notebook has an answer, that and its tries are final, so a tassel can't be lost.
spec fn keeps_any_score(before: Notebook, after: Notebook) -> Bool {
  before.answer is none or after == before
}

// An attempt only grows by these two. A move may come from a tab that's behind the save, so it's
// turned away if there's already an answer, or if it could now cost more than the player was
// `quoted`. Otherwise each does just what the notebook's own method does, so all that's proved of a
// notebook holds across saving and loading.

// Returns whether the replay may go ahead.
pub fn Attempt.replay(edit self, morning: Morning, routine: Routine, quoted: Int) -> Bool {
  spec before = (old self).restore(morning)
  claim result == (before.answer is none and before.cost_to_replay(routine) <= quoted)
  claim if result { @restore(morning) == replayed(before, routine) } else { self == old self }
  claim keeps_any_score(before, @restore(morning))
  claim if result { @restore(morning).tries() - before.tries() <= quoted }

  var notebook = @restore(morning)
  if notebook.answer is not none or notebook.cost_to_replay(routine) > quoted { return false }
  notebook.replay(routine)
  self = Attempt.of(notebook)
  true
}

// Returns none if the answer was turned away unchecked.
pub fn Attempt.submit(edit self, morning: Morning, routine: Routine, quoted: Int) -> Receipt? {
  spec before = (old self).restore(morning)
  claim (result is not none) == (before.answer is none and before.cost_to_submit(routine) <= quoted)
  claim if result is some(receipt) {
    (@restore(morning), receipt.verdict) == submitted(before, routine)
      and receipt.cost == @restore(morning).tries() - before.tries()
  } else {
    self == old self
  }

  claim keeps_any_score(before, @restore(morning))
  claim if result is some(receipt) { 0 <= receipt.cost <= quoted }

  var notebook = @restore(morning)
  if notebook.answer is not none or notebook.cost_to_submit(routine) > quoted { return none }
  tries_before = notebook.tries()
  verdict = notebook.submit(routine)
  self = Attempt.of(notebook)
  Receipt { verdict, cost: notebook.tries() - tries_before }
}

// A claim can't call a method that edits, so it calls these.
pub fn replayed(take notebook: Notebook, routine: Routine) -> Notebook {
  notebook.replay(routine)
  notebook
}

pub fn submitted(take notebook: Notebook, routine: Routine) -> (Notebook, Verdict) {
  verdict = notebook.submit(routine)
  (notebook, verdict)
}

pub proof fn survives_json(attempt: Attempt) {
  claim json.try_decode<Attempt>(json.encode(attempt)) == attempt
}
