// All that's saved of a morning: the hunt that's scored, and once that's solved, a second hunt and
// a practice round.
import json { Json }
import ./attempt { Attempt, Receipt, takes_answer, takes_replay }
import ./morning { Morning, is_answer }
import ./notebook { Notebook, replayed, submitted }
import ./routine { Routine }
import ./score { Score }
import ./search { search_again }
import ./temper

// The scored hunt's fields are at the top, where they were before there was practice.
pub data Save {
  tries: List<List<Int>> = [],
  answer: List<Int>? = none,
  practice: Attempt? = none,
  second: Attempt? = none,  // Once there's practice, this is over, whether or not it was won.
}

pub Save is Json

pub type Round = scored | second | practice

// What a button offered: a move in this round, for no more than this many tries.
pub data Quote { round: Round, tries: Int }

// What the player said yes to before starting over: only to practice, or to give up a second hunt,
// or to erase this practice round, as their tab had it.
pub type Consent = practice | give_up | erase(Notebook)

pub fn Save.scored(self) -> Attempt { Attempt { tries: @tries, answer: @answer } }

// The notebook whose score counts.
pub fn Save.scored_notebook(self, morning: Morning) -> Notebook {
  @scored().restore(Notebook(morning))
}

// The second hunt's notebook, whether or not it's been begun.
pub fn Save.second_notebook(self, morning: Morning) -> Notebook? {
  (@second else Attempt {}).restore(try @scored_notebook(morning).second_hunt())
}

// The search's notebook for the second hunt, if there's another grudge to find.
pub fn Save.second_search(self, morning: Morning) -> Notebook? {
  search_again(morning, try morning.blamed(try @scored_notebook(morning).answer))
}

// The score that the rosette goes by, once the second hunt is won.
pub fn Save.second_score(self, morning: Morning) -> Score? {
  claim if result is some(both) {
    @second_notebook(morning) is some(won)
      and @second_search(morning) is some(search)
      and both.player.tries == won.trials.size
      and both.search.tries == search.trials.size
      and won.answer is some(answer)
      and @is_other_answer(morning, answer)
  }

  score.score(try @second_notebook(morning), try @second_search(morning))
}

// Whether there's a second hunt that's neither won nor given up. It needn't have been begun.
pub fn Save.is_second_open(self, morning: Morning) -> Bool {
  claim if result {
    any routine: Routine { @is_other_answer(morning, routine) }
  }

  claim if result {
    @round(morning) != :practice and @second_score(morning) is none
  }

  @practice is none and @second_search(morning) is not none and @second_score(morning) is none
}

// An answer that doesn't complete the grudge that the scored comic blames.
spec fn Save.is_other_answer(self, morning: Morning, routine: Routine) -> Bool {
  is_answer(morning, routine)
    and @scored_notebook(morning).answer is some(first)
    and morning.blamed(first) is some(known_grudge)
    and not temper.completes(known_grudge, routine.steps(morning.schedule))
}

// Only an edited save has practice beside an unsolved morning, or a second hunt with nothing to
// find, and those are ignored.
pub fn Save.round(self, morning: Morning) -> Round {
  claim if result != :scored { @is_solved(morning) }

  if @practice is not none and @is_solved(morning) { return :practice }
  if @second is not none and @second_search(morning) is not none { :second } else { :scored }
}

// The notebook that's being played.
pub fn Save.notebook(self, morning: Morning) -> Notebook {
  claim result.morning == morning
  claim if @round(morning) == :scored { result == @scored_notebook(morning) }
  claim if @round(morning) == :second { result == @second_notebook(morning) }
  claim (result.known_grudge is not none) == (@round(morning) == :second)

  round = @round(morning)
  @attempt(round).restore(@blank(morning, round))
}

fn Save.is_solved(self, morning: Morning) -> Bool { @scored_notebook(morning).answer is not none }

// A round's notebook before its first try.
fn Save.blank(self, morning: Morning, round: Round) -> Notebook {
  claim result.morning == morning and result.is_blank()

  if round != :second { return Notebook(morning) }
  @scored_notebook(morning).second_hunt() else panic("a second hunt follows a solved one")
}

fn Save.attempt(self, round: Round) -> Attempt {
  match round {
    :scored => @scored()
    :second => @second else Attempt {}
    :practice => @practice else Attempt {}
  }
}

fn Save.put(edit self, round: Round, attempt: Attempt) {
  match round {
    // The scored round is only written while it's unsolved, when any other round is from an edited
    // save. Those are dropped, or they'd come into play as soon as the morning was solved.
    :scored => self = Save { tries: attempt.tries, answer: attempt.answer }
    :second => @second = attempt
    :practice => @practice = attempt
  }
}

// Until a morning is solved, every try that's spent goes on its score, and none is taken off. Once
// it's solved, its tries and its answer are final.
spec fn keeps_score(before: Save, after: Save, morning: Morning) -> Bool {
  if before.scored_notebook(morning).answer is not none {
    after.scored() == before.scored()
  } else {
    after.notebook(morning) == after.scored_notebook(morning)
      and before.scored_notebook(morning).trials.is_prefix_of(after.scored_notebook(morning).trials)
  }
}

// A second hunt never loses a try. Once it's won or given up, it's final, and so is its rosette or
// the lack of one.
spec fn keeps_second(before: Save, after: Save, morning: Morning) -> Bool {
  if before.is_second_open(morning) {
    before.second_notebook(morning) is some(was)
      and after.second_notebook(morning) is some(now)
      and was.trials.is_prefix_of(now.trials)
  } else if before.is_solved(morning) {
    after.second_score(morning) == before.second_score(morning)
      and not after.is_second_open(morning)
  } else {
    true
  }
}

// The page only changes a save by these four. The first two do just what an Attempt's do, to the
// round that's being played. A move that was meant for another round is turned away.

// Returns whether the replay may go ahead.
pub fn Save.replay(edit self, morning: Morning, routine: Routine, quote: Quote) -> Bool {
  spec before = (old self).notebook(morning)
  claim result
    == (quote.round == (old self).round(morning) and takes_replay(before, routine, quote.tries))
  claim if result { @notebook(morning) == replayed(before, routine) } else { self == old self }
  claim @round(morning) == (old self).round(morning)
  claim keeps_score(old self, self, morning)
  claim keeps_second(old self, self, morning)
  claim if result { @notebook(morning).tries() - before.tries() <= quote.tries }

  if quote.round != @round(morning) { return false }
  var attempt = @attempt(quote.round)
  if not attempt.replay(@blank(morning, quote.round), routine, quote.tries) { return false }
  @put(quote.round, attempt)
  true
}

// Returns none if the answer was turned away unchecked.
pub fn Save.submit(edit self, morning: Morning, routine: Routine, quote: Quote) -> Receipt? {
  spec before = (old self).notebook(morning)
  claim (result is not none)
    == (quote.round == (old self).round(morning) and takes_answer(before, routine, quote.tries))
  claim if result is some(receipt) {
    (@notebook(morning), receipt.verdict) == submitted(before, routine)
      and receipt.cost == @notebook(morning).tries() - before.tries()
  } else {
    self == old self
  }

  claim @round(morning) == (old self).round(morning)
  claim keeps_score(old self, self, morning)
  claim keeps_second(old self, self, morning)
  claim if result is not none and quote.round == :second {
    (@second_score(morning) is not none) == @is_other_answer(morning, routine)
  }

  claim if result is some(receipt) { 0 <= receipt.cost <= quote.tries }

  if quote.round != @round(morning) { return none }
  var attempt = @attempt(quote.round)
  receipt = try attempt.submit(@blank(morning, quote.round), routine, quote.tries)
  @put(quote.round, attempt)
  receipt
}

// Begins the second hunt, or goes on with it, and returns whether it's open.
pub fn Save.take_offer(edit self, morning: Morning) -> Bool {
  claim result == (old self).is_second_open(morning)
  claim if result { @round(morning) == :second } else { self == old self }
  claim @second_notebook(morning) == (old self).second_notebook(morning)
  claim keeps_score(old self, self, morning)
  claim keeps_second(old self, self, morning)

  if not @is_second_open(morning) { return false }
  @second = @attempt(:second)
  true
}

// Begins an empty practice round, and returns whether it did.
pub fn Save.start_over(edit self, morning: Morning, agreed: Consent) -> Bool {
  spec before = (old self).notebook(morning)
  spec erases_tries = (old self).round(morning) == :practice and before.tries() > 0
  spec is_agreed = agreed is :erase(shown) and shown.trials.is_prefix_of(before.trials)
  claim result
    == ((old self).is_solved(morning)
      and (is_agreed or not erases_tries)
      and (agreed == :give_up or not (old self).is_second_open(morning)))
  claim if result { @round(morning) == :practice } else { self == old self }
  claim if @notebook(morning) returns fresh {
    if result { fresh == Notebook(morning) }
  }

  claim keeps_score(old self, self, morning)
  claim keeps_second(old self, self, morning)
  claim @second_score(morning) == (old self).second_score(morning)

  if not @is_solved(morning) { return false }
  if @is_second_open(morning) and agreed != :give_up { return false }
  trials = @notebook(morning).trials
  if @round(morning) == :practice and not trials.is_empty() {
    // A round only grows, so one that doesn't begin with the tries that were shown is another.
    :erase(shown) = agreed else return false
    if not trials.starts_with(shown.trials) { return false }
  }

  @practice = Attempt {}
  true
}

pub proof fn survives_json(save: Save) { claim json.try_decode<Save>(json.encode(save)) == save }
