// The automatic search that the player is scored against. It's a kind of delta debugging: drop
// half of the steps, then quarters, and so on, keeping each cut after which she still sits. All
// that it learns from a try is whether she sat.
import ./morning { Morning }
import ./needs
import ./notebook { Notebook }
import ./routine { Position, Routine, step_count }
import ./temper { Grudge }

pub fn search(morning: Morning) -> Notebook {
  claim result.morning == morning and result.answer is not none

  // It only asks how she takes a routine through a notebook, which tells of no hums.
  claim never uses temper.slights except [Notebook.replay, Notebook.submit]

  var notebook = Notebook(morning)
  narrow(edit notebook, Routine.whole())
  notebook
}

// The search in a second hunt. It returns none if there's no other grudge to find.
//
// No answer has a treat, since she'd still sit without it. And with the treats gone, a cut can
// neither make her sit nor make old news. So any answer is within one of the leads, which she then
// sits after, and narrowing that lead ends in an answer.
pub fn search_again(morning: Morning, known_grudge: Grudge) -> Notebook? {
  proved require morning.grudges.has(known_grudge)
  claim if result is some(found) {
    found.began_as(Notebook.knowing(morning, known_grudge)) and found.answer is not none
  }

  // It also asks what's old news, which only depends on the grudge that it knows.
  claim never uses temper.slights except [Notebook.replay, Notebook.submit, Notebook.old_news]

  var notebook = Notebook.knowing(morning, known_grudge)
  for lead in leads(notebook) {
    if notebook.replay(lead) != :sits { continue }
    narrow(edit notebook, lead)
    if notebook.answer is not none { return notebook }
  }

  none
}

// The possible routines that have no treat, aren't old news, and aren't within another such. The
// longest come first.
fn leads(notebook: Notebook) -> List<Routine> {
  schedule = notebook.morning.schedule
  treats = Routine.whole().positions().filter(at => schedule[at].kind == :treat)
  var waiting: List<Routine> = [without_all(Routine.whole(), treats)], found = List<Routine>()
  while waiting.max_by(routine => routine.size()) is some(first) {
    longest = copy first
    waiting.retain(routine => routine != longest)
    if notebook.old_news(longest) is some(slights) {
      for at in slights {
        waiting.push(needs.without_stuck(schedule, longest.without(at)))
      }
    } else if not found.any(lead => longest.positions().all(at => lead.kept[at])) {
      found.push(longest)
    }
  }

  found
}

// Cuts a routine after which she sits down to an answer.
fn narrow(edit notebook: Notebook, start: Routine) {
  proved require notebook.morning.allows(start) and notebook.morning.sits(start)
  claim notebook.began_as(old notebook)
  claim if notebook.known_grudge is none { notebook.answer is not none }

  var best = copy start, width = step_count
  while width > 1 {
    width = min(width, best.size()).ceil_div(2)
    best = trim(edit notebook, best, max(width, 1))
  }

  // A later cut can make an earlier step spare, so it goes on until its answer is accepted.
  while notebook.submit(best) is :spare(at) { best = best.without(at) }
}

// Tries cutting each run of `width` steps. It goes from the end, so that a load comes off before
// the saddle that it's on.
fn trim(edit notebook: Notebook, start: Routine, width: Int) -> Routine {
  require width >= 1
  proved require notebook.morning.allows(start) and notebook.morning.sits(start)
  claim notebook.began_as(old notebook)
  claim notebook.morning.allows(result) and notebook.morning.sits(result)

  var best = copy start
  latest_first = start.positions().reversed()
  for run in latest_first.chunks(width) {
    shorter = needs.without_stuck(notebook.morning.schedule, without_all(best, run))

    // Nobody needs a try to learn that a llama who has been left alone stands.
    if shorter != Routine.empty() and notebook.replay(shorter) == :sits { best = shorter }
  }

  best
}

fn without_all(routine: Routine, run: [Position]) -> Routine {
  var rest = copy routine
  for at in run { rest = rest.without(at) }
  rest
}
