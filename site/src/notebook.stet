// The record of one hunt. The player and the automatic search each keep one, so they pay for their
// tries by the same rules.
import ./morning { Morning, is_answer }
import ./routine { Position, Routine, step_count }
import ./temper { Grudge }

pub type Outcome = impossible | sits | stands

pub data Trial { routine: Routine, does_sit: Bool }

// What comes of giving a routine as the answer. She still sits without a spare step.
pub type Verdict = impossible | old_news | stands | spare(Position) | accepted

pub type Notebook {
  pub readonly morning: Morning,
  pub readonly known_grudge: Grudge?,    // Only a second hunt has one.
  pub readonly first_hunt: List<Trial>,  // A second hunt has the first's trials, for free.
  pub readonly trials: List<Trial>,      // Each of these cost a try.
  pub readonly answer: Routine?,
}
  claim if @known_grudge is some(grudge) { @morning.grudges.has(grudge) }
  // Every trial was possible, and ended as it would with a fresh llama, whatever came before it.
  claim every trial in @first_hunt { is_true(@morning, trial) }
  claim every trial in @trials { is_true(@morning, trial) }
  // Nobody pays twice for a routine, or at all for the whole morning, which they've already seen.
  claim every i, trial in @trials {
    trial.routine != Routine.whole() and every j in 0..i { @trials[j].routine != trial.routine }
  }
  // Nor do they pay for a routine from the first hunt, or for old news.
  claim every trial in @trials {
    not is_tried(@first_hunt, trial.routine)
      and not counts_as_old_news(@morning, @known_grudge, trial.routine)
  }
  claim if @answer is some(answer) {
    is_answer(@morning, answer) and not counts_as_old_news(@morning, @known_grudge, answer)
  }
  // The answer's checks have all been paid for, so loading it again costs nothing.
  claim if @answer is some(answer) { has_evidence(@morning, @first_hunt, @trials, answer) }

spec fn is_true(morning: Morning, trial: Trial) -> Bool {
  morning.allows(trial.routine) and trial.does_sit == morning.sits(trial.routine)
}

// The rule for old news: a possible routine that completes the known grudge.
spec fn counts_as_old_news(morning: Morning, known_grudge: Grudge?, routine: Routine) -> Bool {
  known_grudge is some(grudge)
    and morning.allows(routine)
    and temper.completes(grudge, routine.steps(morning.schedule))
}

spec fn has_evidence(
  morning: Morning,
  first_hunt: [Trial],
  trials: [Trial],
  answer: Routine,
) -> Bool {
  is_seen(first_hunt, trials, answer) and every at in 0..step_count {
    if morning.can_remove(answer, at) { is_seen(first_hunt, trials, answer.without(at)) }
  }
}

spec fn is_seen(first_hunt: [Trial], trials: [Trial], routine: Routine) -> Bool {
  routine == Routine.whole() or is_tried(first_hunt, routine) or is_tried(trials, routine)
}

spec fn is_tried(trials: [Trial], routine: Routine) -> Bool {
  any trial in trials { trial.routine == routine }
}

pub fn Notebook.new(morning: Morning) -> Notebook {
  claim result.morning == morning and result.is_blank()
  claim result.known_grudge is none and result.first_hunt.is_empty()

  Notebook { morning, known_grudge: none, first_hunt: [], trials: [], answer: none }
}

// For a second hunt by someone who is told one grudge, and has tried nothing.
pub fn Notebook.knowing(morning: Morning, grudge: Grudge) -> Notebook {
  proved require morning.grudges.has(grudge)
  claim result.morning == morning and result.is_blank()
  claim result.known_grudge == grudge and result.first_hunt.is_empty()

  Notebook { morning, known_grudge: grudge, first_hunt: [], trials: [], answer: none }
}

// For the second hunt that follows this one, once this one is solved.
pub fn Notebook.second_hunt(self) -> Notebook? {
  claim (result is none) == (@answer is none)
  claim if result is some(next) and @answer is some(answer) {
    next.morning == @morning
      and next.is_blank()
      and next.known_grudge is not none
      and next.known_grudge == @morning.blamed(answer)
      and next.first_hunt == @trials
  }

  known_grudge = @morning.blamed(try @answer)
  Notebook { morning: @morning, known_grudge, first_hunt: @trials, trials: [], answer: none }
}

pub spec fn Notebook.is_blank(self) -> Bool { @trials.is_empty() and @answer is none }

// Whether the two began alike, whatever has been tried in each since.
pub spec fn Notebook.began_as(self, other: Notebook) -> Bool {
  @morning == other.morning
    and @known_grudge == other.known_grudge
    and @first_hunt == other.first_hunt
}

pub fn Notebook.tries(self) -> Int { @trials.size }

// Whether the routine has been paid for, or else is the whole morning, which everyone has seen.
pub spec fn Notebook.has_seen(self, routine: Routine) -> Bool {
  is_seen(@first_hunt, @trials, routine)
}

// The trial that shows how a routine ends, if it has been seen.
pub fn Notebook.entry(self, routine: Routine) -> Trial? {
  claim (result is not none) == @has_seen(routine)
  claim if result is some(trial) { trial.routine == routine and is_true(@morning, trial) }

  if routine == Routine.whole() { return Trial { routine, does_sit: true } }
  if @first_hunt.first_where(trial => trial.routine == routine) is some(trial) { return trial }
  @trials.first_where(trial => trial.routine == routine)
}

// The steps that complete the known grudge, if this routine is old news.
pub fn Notebook.old_news(self, routine: Routine) -> List<Position>? {
  claim (result is not none) == counts_as_old_news(@morning, @known_grudge, routine)
  claim if result is some(named) and @known_grudge is some(grudge) {
    any places: List<Int> {
      temper.offends_at(grudge, routine.steps(@morning.schedule), places)
        and named.size == places.size
        and every i, place in places { routine.positions().get(place) == named[i] }
    }
  }

  grudge = try @known_grudge
  if not @morning.allows(routine) { return none }
  slights = temper.slights(grudge, routine.steps(@morning.schedule))
  if slights.size != grudge.size { return none }
  positions = routine.positions()
  slights.map(i => positions[i])
}

pub fn Notebook.is_old_news(self, routine: Routine) -> Bool {
  claim result == counts_as_old_news(@morning, @known_grudge, routine)
  claim if result { @morning.sits(routine) }

  @old_news(routine) is not none
}

// Old news is free, so watching it would give away her hums for nothing.
pub fn Notebook.may_watch(self, routine: Routine) -> Bool {
  claim result == (@has_seen(routine) or not @is_old_news(routine))

  not @is_old_news(routine) or @entry(routine) is not none
}

// How a routine ends, if that can be told without spending a try.
pub fn Notebook.known_outcome(self, routine: Routine) -> Outcome? {
  claim if result is some(outcome) { outcome == true_outcome(@morning, routine) }
  claim (result is none)
    == (@morning.allows(routine) and not @has_seen(routine) and not @is_old_news(routine))

  if not @morning.allows(routine) { return :impossible }
  if @is_old_news(routine) { return :sits }
  trial = try @entry(routine)
  if trial.does_sit { :sits } else { :stands }
}

spec fn true_outcome(morning: Morning, routine: Routine) -> Outcome {
  if not morning.allows(routine) {
    :impossible
  } else if morning.sits(routine) {
    :sits
  } else {
    :stands
  }
}

pub fn Notebook.replay(edit self, routine: Routine) -> ignorable Outcome {
  claim result == true_outcome(@morning, routine)
  claim @began_as(old self) and @answer == old @answer

  // A routine is free if it's impossible, has been seen or is old news. Any other costs one try.
  claim if result == :impossible { @trials == old @trials }
  claim if (old self).known_outcome(routine) is none {
    @trials == old @trials + [Trial { routine, does_sit: result == :sits }]
  } else {
    @trials == old @trials
  }

  if @known_outcome(routine) is some(outcome) { return outcome }
  does_sit = @morning.sits(routine)
  @trials.push(Trial { routine, does_sit })
  if does_sit { :sits } else { :stands }
}

// Checks an answer by replaying it, and then replaying it without each step in turn. Those replays
// cost what they always do, since a free check would give away what the trials are for.
pub fn Notebook.submit(edit self, routine: Routine) -> Verdict {
  claim (result == :accepted) == (is_answer(@morning, routine) and not @is_old_news(routine))
  claim if result == :accepted { @answer == routine } else { @answer == old @answer }
  claim (result == :impossible) == not @morning.allows(routine)
  claim (result == :old_news) == @is_old_news(routine)
  claim if result is :impossible | :old_news { @trials == old @trials }
  claim (result == :stands) == (@morning.allows(routine) and not @morning.sits(routine))

  // A refused answer is paid for too.
  claim result is :impossible | :old_news or @has_seen(routine)
  claim if result is :spare(at) {
    is_spare(@morning, routine, at) and @known_outcome(routine.without(at)) == :sits
  }

  claim @began_as(old self)

  // No try is ever refunded, and an answer only counts once the notebook has the evidence for it.
  claim (old @trials).is_prefix_of(@trials)
  claim if result == :accepted {
    every at in 0..step_count {
      if @morning.can_remove(routine, at) { @saw_her_stand(routine.without(at)) }
    }
  }

  // It never costs more than was quoted, and an accepted answer costs just that.
  claim @trials.size - old @trials.size <= (old self).cost_to_submit(routine)
  claim if result == :accepted {
    @trials.size - old @trials.size == (old self).cost_to_submit(routine)
  }

  // Giving an answer again, as loading a save does, is free.
  claim if has_evidence(@morning, @first_hunt, old @trials, routine) { @trials == old @trials }

  // Apart from the answer itself, nobody pays for a replay that the check could have done without.
  claim every i in old @trials.size..@trials.size {
    @trials[i].routine == routine or is_needed_check(old self, routine, @trials[i].routine)
  }

  if @is_old_news(routine) { return :old_news }
  spec before = self
  match @replay(routine) {
    :impossible => return :impossible
    :stands => return :stands
    :sits => {}
  }

  if @known_spare(routine) is some(at) { return :spare(at) }
  positions = routine.positions()
  spec checks_start = @trials.size

  // Replaying the answer taught nothing about its cuts, so the quote still counts the untried ones.
  prove every at in positions {
    @known_outcome(routine.without(at)) == before.known_outcome(routine.without(at))
  }

  prove not shows_spare(before, routine)
  for done, at in positions {
    invariant @trials.size == checks_start + before.untried_cuts(routine, positions[..done])

    // Each cut is a different routine, so paying for one never pays for a later one.
    invariant every later in done..positions.size {
      @known_outcome(routine.without(positions[later]))
        == before.known_outcome(routine.without(positions[later]))
    }

    // She stood without each step so far, and the notebook shows it.
    invariant every i in 0..done { not is_spare(@morning, routine, positions[i]) }
    invariant every i in 0..done {
      if @morning.can_remove(routine, positions[i]) {
        @saw_her_stand(routine.without(positions[i]))
      }
    }

    prove every earlier in 0..at { not is_spare(@morning, routine, earlier) }
    if @replay(routine.without(at)) == :sits { return :spare(at) }
  }

  @answer = routine
  :accepted
}

spec fn Notebook.saw_her_stand(self, routine: Routine) -> Bool {
  @has_seen(routine) and not @morning.sits(routine)
}

spec fn is_spare(morning: Morning, routine: Routine, at: Position) -> Bool {
  morning.can_remove(routine, at) and morning.sits(routine.without(at))
}

// A check only leaves a step out if she sits, the notebook shows no spare step yet, and no earlier
// step has turned out to be spare.
spec fn is_needed_check(notebook: Notebook, routine: Routine, tried: Routine) -> Bool {
  notebook.morning.sits(routine)
    and not shows_spare(notebook, routine)
    and any at in 0..step_count {
      routine.kept[at]
        and tried == routine.without(at)
        and every earlier in 0..at { not is_spare(notebook.morning, routine, earlier) }
    }
}

spec fn shows_spare(notebook: Notebook, routine: Routine) -> Bool {
  any at in 0..step_count {
    routine.kept[at] and notebook.known_outcome(routine.without(at)) == :sits
  }
}

// A step that the trials so far, or the known grudge, already show she'll sit without.
fn Notebook.known_spare(self, routine: Routine) -> Position? {
  claim (result is none) == not shows_spare(self, routine)
  claim if result is some(at) {
    routine.kept[at] and @known_outcome(routine.without(at)) == :sits
  }

  routine.positions().first_where(at => @known_outcome(routine.without(at)) == :sits)
}

pub fn Notebook.cost_to_replay(self, routine: Routine) -> Int {
  if @known_outcome(routine) is none { 1 } else { 0 }
}

// The most tries that giving this answer could cost.
pub fn Notebook.cost_to_submit(self, routine: Routine) -> Int {
  outcome = @known_outcome(routine)
  if outcome == :impossible or outcome == :stands or @is_old_news(routine) { return 0 }
  own_cost = @cost_to_replay(routine)
  if @known_spare(routine) is not none { return own_cost }
  own_cost + @untried_cuts(routine, routine.positions())
}

// How many of these steps it would cost a try to leave out.
fn Notebook.untried_cuts(self, routine: Routine, positions: [Position]) -> Int {
  positions.count(at => @known_outcome(routine.without(at)) is none)
}

// The shortest routine that's been seen to make her sit, and isn't old news. Of equally short ones,
// it's the earliest.
pub fn Notebook.shortest_sit(self) -> Routine? {
  // It never gives away a routine that hasn't been paid for.
  claim if result is some(shortest) { @morning.allows(shortest) and @saw_new_sit(shortest) }
  claim every routine: Routine {
    if @saw_new_sit(routine) {
      result is some(shortest) and shortest.size() <= routine.size()
    }
  }

  var shortest: Routine? = if @is_old_news(Routine.whole()) { none } else { Routine.whole() }
  all = @first_hunt + @trials
  for done, trial in all {
    invariant every routine: Routine {
      if @saw_new_sit(routine) and is_seen([], all[..done], routine) {
        shortest is some(best) and best.size() <= routine.size()
      }
    }

    if not trial.does_sit or @is_old_news(trial.routine) { continue }
    if shortest is some(best) and best.size() <= trial.routine.size() { continue }
    shortest = trial.routine
  }

  shortest
}

spec fn Notebook.saw_new_sit(self, routine: Routine) -> Bool {
  @has_seen(routine) and @morning.sits(routine) and not @is_old_news(routine)
}

// A claim can't call a method that edits, so for `replay` and `submit` it calls these.
pub fn replayed(take notebook: Notebook, routine: Routine) -> Notebook {
  notebook.replay(routine)
  notebook
}

pub fn submitted(take notebook: Notebook, routine: Routine) -> (Notebook, Verdict) {
  verdict = notebook.submit(routine)
  (notebook, verdict)
}
