// The automatic search that the player is scored against. It's a kind of delta debugging: drop
// half of the steps, then quarters, and so on, keeping each cut after which she still sits. All
// that it learns from a try is whether she sat.
import ./morning { Morning }
import ./needs
import ./notebook { Notebook }
import ./routine { Position, Routine, step_count }
import ./temper

pub fn search(morning: Morning) -> Notebook {
  claim result.morning == morning and result.answer is not none

  // It only asks how she takes a routine through a notebook, which tells of no hums.
  claim never uses temper.slights except [Notebook.replay, Notebook.submit]

  var notebook = Notebook(morning), best = Routine.whole(), width = step_count
  while width > 1 {
    width = min(width, best.size()).ceil_div(2)
    best = trim(edit notebook, best, max(width, 1))
  }

  // A later cut can make an earlier step spare, so it goes on until its answer is accepted.
  while notebook.submit(best) is :spare(at) { best = best.without(at) }

  notebook
}

// Tries cutting each run of `width` steps. It goes from the end, so that a load comes off before
// the saddle that it's on.
fn trim(edit notebook: Notebook, start: Routine, width: Int) -> Routine {
  require width >= 1
  proved require notebook.morning.allows(start) and notebook.morning.sits(start)
  claim notebook.morning == old notebook.morning
  claim notebook.morning.allows(result) and notebook.morning.sits(result)

  var best = copy start
  latest_first = start.positions().reversed()
  for run in latest_first.chunks(width) {
    shorter = needs.without_stranded(notebook.morning.schedule, without_all(best, run))

    // Nobody needs a try to learn that a llama who has been left alone stands.
    if shorter != Routine.empty() and notebook.replay(shorter) == :sits { best = shorter }
  }

  best
}

fn without_all(routine: Routine, run: [Position]) -> Routine {
  var rest = copy routine
  for at in run { rest = rest.without(at) }
  rest
}
