// The record of one attempt at a morning. The player and the automatic search each keep one, so
// they pay for their tries by the same rules.
import ./morning { Morning, is_answer }
import ./routine { Position, Routine, step_count }

pub type Outcome = impossible | sits | stands

pub data Trial { routine: Routine, does_sit: Bool }

// What comes of giving a routine as the answer. She still sits without a spare step.
pub type Verdict = impossible | stands | spare(Position) | accepted

pub type Notebook {
  pub readonly morning: Morning,
  pub readonly trials: List<Trial>,  // Each of these cost a try.
  pub readonly answer: Routine?,
}
  // Every trial was possible, and ended as it would with a fresh llama, whatever came before it.
  claim every trial in @trials {
    @morning.allows(trial.routine) and trial.does_sit == @morning.sits(trial.routine)
  }
  // Nobody pays twice for a routine, or at all for the whole morning, which they've already seen.
  claim every i, trial in @trials {
    trial.routine != Routine.whole() and every j in 0..i { @trials[j].routine != trial.routine }
  }
  claim if @answer is some(answer) { is_answer(@morning, answer) }
  // The answer's checks have all been paid for, so loading it again costs nothing.
  claim if @answer is some(answer) { has_evidence(@morning, @trials, answer) }

spec fn has_evidence(morning: Morning, trials: [Trial], answer: Routine) -> Bool {
  (answer == Routine.whole() or is_tried(trials, answer)) and every at in 0..step_count {
    if morning.can_remove(answer, at) { is_tried(trials, answer.without(at)) }
  }
}

spec fn is_tried(trials: [Trial], routine: Routine) -> Bool {
  any trial in trials { trial.routine == routine }
}

pub fn Notebook.new(morning: Morning) -> Notebook {
  claim result.morning == morning and result.trials.is_empty() and result.answer is none

  Notebook { morning, trials: [], answer: none }
}

pub fn Notebook.tries(self) -> Int { @trials.size }

// Whether the routine has been paid for, or else is the whole morning, which everyone has seen.
pub spec fn Notebook.has_seen(self, routine: Routine) -> Bool {
  routine == Routine.whole() or is_tried(@trials, routine)
}

// How a routine ends, if that can be told without spending a try.
pub fn Notebook.known(self, routine: Routine) -> Outcome? {
  claim if result is some(outcome) { outcome == true_outcome(@morning, routine) }
  claim (result is none)
    == (@morning.allows(routine)
      and routine != Routine.whole()
      and every trial in @trials { trial.routine != routine })

  if not @morning.allows(routine) { return :impossible }
  if routine == Routine.whole() { return :sits }
  trial = try @trials.first_where(earlier => earlier.routine == routine)
  if trial.does_sit { :sits } else { :stands }
}

spec fn true_outcome(morning: Morning, routine: Routine) -> Outcome {
  if not morning.allows(routine) {
    :impossible
  } else if morning.sits(routine) {
    :sits
  } else {
    :stands
  }
}

pub fn Notebook.replay(edit self, routine: Routine) -> ignorable Outcome {
  claim result == true_outcome(@morning, routine)
  claim @morning == old @morning and @answer == old @answer

  // An impossible routine is free, and so is one that's been seen. Any other costs one try.
  claim if result == :impossible { @trials == old @trials }
  claim if (old self).known(routine) is none {
    @trials == old @trials + [Trial { routine, does_sit: result == :sits }]
  } else {
    @trials == old @trials
  }

  if @known(routine) is some(outcome) { return outcome }
  does_sit = @morning.sits(routine)
  @trials.push(Trial { routine, does_sit })
  if does_sit { :sits } else { :stands }
}

// Checks an answer by replaying it, and then replaying it without each step in turn. Those replays
// cost what they always do, since a free check would give away what the trials are for.
pub fn Notebook.submit(edit self, routine: Routine) -> Verdict {
  claim (result == :accepted) == is_answer(@morning, routine)
  claim if result == :accepted { @answer == routine } else { @answer == old @answer }
  claim (result == :impossible) == not @morning.allows(routine)
  claim if result == :impossible { @trials == old @trials }
  claim (result == :stands) == (@morning.allows(routine) and not @morning.sits(routine))
  claim if result != :impossible { @has_seen(routine) }  // A refused answer is paid for too.
  claim if result is :spare(at) {
    is_spare(@morning, routine, at) and @known(routine.without(at)) == :sits
  }

  claim @morning == old @morning

  // No try is ever refunded, and an answer only counts once the notebook has the evidence for it.
  claim (old @trials).is_prefix_of(@trials)
  claim if result == :accepted {
    every at in 0..step_count {
      if @morning.can_remove(routine, at) {
        any trial in @trials { trial.routine == routine.without(at) and not trial.does_sit }
      }
    }
  }

  // It never costs more than was quoted, and an accepted answer costs just that.
  claim @trials.size - old @trials.size <= (old self).cost_to_submit(routine)
  claim if result == :accepted {
    @trials.size - old @trials.size == (old self).cost_to_submit(routine)
  }

  // Giving an answer again, as loading a save does, is free.
  claim if has_evidence(@morning, old @trials, routine) { @trials == old @trials }

  // Apart from the answer itself, nobody pays for a replay that the check could have done without.
  claim every i in old @trials.size..@trials.size {
    @trials[i].routine == routine or is_needed_check(old self, routine, @trials[i].routine)
  }

  spec before = self
  match @replay(routine) {
    :impossible => return :impossible
    :stands => return :stands
    :sits => {}
  }

  if @known_spare(routine) is some(at) { return :spare(at) }
  positions = routine.positions()
  spec checks_start = @trials.size

  // Replaying the answer taught nothing about its cuts, so the quote still counts the untried ones.
  prove every at in positions {
    @known(routine.without(at)) == before.known(routine.without(at))
  }

  prove not shows_spare(before, routine)
  for done, at in positions {
    invariant @trials.size == checks_start + before.untried_cuts(routine, positions[..done])

    // Each cut is a different routine, so paying for one never pays for a later one.
    invariant every later in done..positions.size {
      @known(routine.without(positions[later])) == before.known(routine.without(positions[later]))
    }

    // She stood without each step so far, and the notebook shows it.
    invariant every earlier in 0..done { not is_spare(@morning, routine, positions[earlier]) }
    invariant every earlier in 0..done {
      if @morning.can_remove(routine, positions[earlier]) {
        any trial in @trials {
          trial.routine == routine.without(positions[earlier]) and not trial.does_sit
        }
      }
    }

    prove every earlier in 0..at { not is_spare(@morning, routine, earlier) }
    if @replay(routine.without(at)) == :sits { return :spare(at) }
  }

  @answer = routine
  :accepted
}

spec fn is_spare(morning: Morning, routine: Routine, at: Position) -> Bool {
  morning.can_remove(routine, at) and morning.sits(routine.without(at))
}

// A check only leaves a step out if she sits, the notebook shows no spare step yet, and no earlier
// step has turned out to be spare.
spec fn is_needed_check(notebook: Notebook, routine: Routine, tried: Routine) -> Bool {
  notebook.morning.sits(routine)
    and not shows_spare(notebook, routine)
    and any at in 0..step_count {
      routine.kept[at]
        and tried == routine.without(at)
        and every earlier in 0..at { not is_spare(notebook.morning, routine, earlier) }
    }
}

spec fn shows_spare(notebook: Notebook, routine: Routine) -> Bool {
  any at in 0..step_count {
    routine.kept[at] and notebook.known(routine.without(at)) == :sits
  }
}

// A step that the trials so far already show she'll sit without.
fn Notebook.known_spare(self, routine: Routine) -> Position? {
  claim (result is none) == not shows_spare(self, routine)
  claim if result is some(at) { routine.kept[at] and @known(routine.without(at)) == :sits }

  routine.positions().first_where(at => @known(routine.without(at)) == :sits)
}

pub fn Notebook.cost_to_replay(self, routine: Routine) -> Int {
  if @known(routine) is none { 1 } else { 0 }
}

// The most tries that giving this answer could cost.
pub fn Notebook.cost_to_submit(self, routine: Routine) -> Int {
  outcome = @known(routine)
  if outcome == :impossible or outcome == :stands { return 0 }
  own_cost = @cost_to_replay(routine)
  if @known_spare(routine) is not none { return own_cost }
  own_cost + @untried_cuts(routine, routine.positions())
}

// How many of these steps it would cost a try to leave out.
fn Notebook.untried_cuts(self, routine: Routine, positions: [Position]) -> Int {
  positions.count(at => @known(routine.without(at)) is none)
}

// The shortest routine that's known to make her sit. Of equally short ones, it's the earliest.
pub fn Notebook.shortest_sit(self) -> Routine {
  claim @morning.allows(result) and @morning.sits(result)
  claim @has_seen(result)  // It never gives away a routine that hasn't been paid for.
  claim every trial in @trials {
    if trial.does_sit { result.size() <= trial.routine.size() }
  }

  var shortest = Routine.whole()
  for trial in @trials {
    if trial.does_sit and trial.routine.size() < shortest.size() { shortest = trial.routine }
  }

  shortest
}
