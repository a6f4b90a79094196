// All that's saved of a morning: the hunt that's scored, and once that's solved, a practice round.
import json { Json }
import ./attempt { Attempt, Receipt, replayed, submitted, takes_answer, takes_replay }
import ./morning { Morning }
import ./notebook { Notebook }
import ./routine { Routine }

// The scored hunt's fields are at the top, where they were before there was practice.
pub data Save { tries: List<List<Int>> = [], answer: List<Int>? = none, practice: Attempt? = none }
pub Save is Json

pub type Round = scored | practice

// What a button offered: a move in this round, for no more than this many tries.
pub data Quote { round: Round, tries: Int }

pub fn Save.scored(self) -> Attempt { Attempt { tries: @tries, answer: @answer } }

// The notebook whose score counts.
pub fn Save.scored_notebook(self, morning: Morning) -> Notebook {
  @scored().restore(Notebook(morning))
}

// Only an edited save has practice beside an unsolved morning, and that practice is ignored.
pub fn Save.round(self, morning: Morning) -> Round {
  claim if result == :practice { @is_solved(morning) }

  if @practice is not none and @is_solved(morning) { :practice } else { :scored }
}

// The notebook that's being played.
pub fn Save.notebook(self, morning: Morning) -> Notebook {
  claim result.morning == morning
  claim if @round(morning) == :scored { result == @scored_notebook(morning) }

  @attempt(morning).restore(Notebook(morning))
}

fn Save.is_solved(self, morning: Morning) -> Bool { @scored_notebook(morning).answer is not none }

fn Save.attempt(self, morning: Morning) -> Attempt {
  if @round(morning) == :practice and @practice is some(round) { round } else { @scored() }
}

fn Save.put(edit self, round: Round, attempt: Attempt) {
  match round {
    :scored => self = Save { tries: attempt.tries, answer: attempt.answer, practice: none }
    :practice => @practice = attempt
  }
}

// Until a morning is solved, every try that's spent goes on its score, and none is taken off. Once
// it's solved, its tries and its answer are final.
spec fn keeps_score(before: Save, after: Save, morning: Morning) -> Bool {
  if before.scored_notebook(morning).answer is not none {
    after.scored() == before.scored()
  } else {
    after.notebook(morning) == after.scored_notebook(morning)
      and before.scored_notebook(morning).trials.is_prefix_of(after.scored_notebook(morning).trials)
  }
}

// The page only changes a save by these three. The first two do just what an Attempt's do, to the
// round that's being played. A move that was meant for the other round is turned away.

// Returns whether the replay may go ahead.
pub fn Save.replay(edit self, morning: Morning, routine: Routine, quote: Quote) -> Bool {
  spec before = (old self).notebook(morning)
  claim result
    == (quote.round == (old self).round(morning) and takes_replay(before, routine, quote.tries))
  claim if result { @notebook(morning) == replayed(before, routine) } else { self == old self }
  claim @round(morning) == (old self).round(morning)
  claim keeps_score(old self, self, morning)
  claim if result { @notebook(morning).tries() - before.tries() <= quote.tries }

  if quote.round != @round(morning) { return false }
  var attempt = @attempt(morning)
  if not attempt.replay(Notebook(morning), routine, quote.tries) { return false }
  @put(quote.round, attempt)
  true
}

// Returns none if the answer was turned away unchecked.
pub fn Save.submit(edit self, morning: Morning, routine: Routine, quote: Quote) -> Receipt? {
  spec before = (old self).notebook(morning)
  claim (result is not none)
    == (quote.round == (old self).round(morning) and takes_answer(before, routine, quote.tries))
  claim if result is some(receipt) {
    (@notebook(morning), receipt.verdict) == submitted(before, routine)
      and receipt.cost == @notebook(morning).tries() - before.tries()
  } else {
    self == old self
  }

  claim @round(morning) == (old self).round(morning)
  claim keeps_score(old self, self, morning)
  claim if result is some(receipt) { 0 <= receipt.cost <= quote.tries }

  if quote.round != @round(morning) { return none }
  var attempt = @attempt(morning)
  receipt = try attempt.submit(Notebook(morning), routine, quote.tries)
  @put(quote.round, attempt)
  receipt
}

// Begins an empty practice round, and returns whether it did. `agreed` is the round that the player
// agreed to erase, as their tab had it, or none if they weren't asked to erase any.
pub fn Save.start_over(edit self, morning: Morning, agreed: Notebook?) -> Bool {
  spec before = (old self).notebook(morning)
  spec erases_tries = (old self).round(morning) == :practice and before.tries() > 0
  spec is_agreed = agreed is some(shown) and shown.trials.is_prefix_of(before.trials)
  claim result == ((old self).is_solved(morning) and (is_agreed or not erases_tries))
  claim if result { @round(morning) == :practice } else { self == old self }
  claim if @notebook(morning) returns fresh {
    if result { fresh == Notebook(morning) }
  }

  claim keeps_score(old self, self, morning)

  if not @is_solved(morning) { return false }
  trials = @notebook(morning).trials
  if @round(morning) == :practice and not trials.is_empty() {
    // A round only grows, so one that doesn't begin with the tries that were shown is another.
    shown = agreed else return false
    if not trials.starts_with(shown.trials) { return false }
  }

  @practice = Attempt {}
  true
}

pub proof fn survives_json(save: Save) { claim json.try_decode<Save>(json.encode(save)) == save }
