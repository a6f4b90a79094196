// What's saved of a morning. It only says what was tried, and the outcomes are worked out again
// when it's loaded, so an edited save can't put a false trial or answer in a notebook.
import json { Json }
import ./morning { Morning }
import ./notebook { Notebook, Verdict }
import ./routine { Routine }

pub data Attempt { tries: List<List<Int>> = [], answer: List<Int>? = none }
pub Attempt is Json

fn Attempt.of(notebook: Notebook) -> Attempt {
  Attempt {
    tries: notebook.trials.map(trial => numbers(trial.routine)),
    answer: notebook.answer.map(answer => numbers(answer)),
  }
}

fn numbers(routine: Routine) -> List<Int> { routine.positions().map(at => Int(at)) }

pub fn Attempt.restore(self, morning: Morning) -> Notebook {
  var notebook = Notebook(morning)
  for positions in @tries { notebook.replay(Routine.keeping(positions)) }
  if @answer is some(positions) { _ = notebook.submit(Routine.keeping(positions)) }
  notebook
}

pub fn Attempt.replay(edit self, morning: Morning, routine: Routine) {
  var notebook = @restore(morning)
  notebook.replay(routine)
  self = Attempt.of(notebook)
}

pub fn Attempt.submit(edit self, morning: Morning, routine: Routine) -> Verdict {
  var notebook = @restore(morning)
  verdict = notebook.submit(routine)
  self = Attempt.of(notebook)
  verdict
}
