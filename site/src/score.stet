import ./notebook { Notebook }

pub data Effort { tries: Int, steps: Int }

pub data Score { player: Effort, search: Effort }

pub table Tassel | label: Str {
  solved         | "Found a cause"
  short          | "As short as the search's, or shorter"
  quick          | "In fewer tries than the search"
}

// The prize for a second hunt.
pub table Rosette | label: Str {
  plain           | "rosette"
  gold            | "gold rosette"
}

// What a morning has earned.
pub data Prizes { score: Score? = none, rosette: Rosette? = none }

// There's no score until both have an answer.
pub fn score(player: Notebook, search: Notebook) -> Score? {
  claim (result is none) == (player.answer is none or search.answer is none)
  claim if result is some(both) {
    measures(both.player, player) and measures(both.search, search)
  }

  Score { player: try effort(player), search: try effort(search) }
}

spec fn measures(figures: Effort, notebook: Notebook) -> Bool {
  figures.tries == notebook.trials.size
    and notebook.answer is some(answer)
    and figures.steps == answer.kept.count(is_kept => is_kept)
}

fn effort(notebook: Notebook) -> Effort? {
  Effort { tries: notebook.tries(), steps: try notebook.answer?.size() }
}

pub fn Score.has(self, tassel: Tassel) -> Bool {
  match tassel {
    :solved => true
    :short => @player.steps <= @search.steps
    :quick => @player.tries < @search.tries
  }
}

pub fn Score.tassels(self) -> Int { Tassel.all.count(tassel => @has(tassel)) }

pub fn Score.rosette(self) -> Rosette {
  claim (result == :gold) == (@player.tries < @search.tries)

  if @has(:quick) { :gold } else { :plain }
}

pub fn Score.headline(self) -> Text {
  lead = @search.tries - @player.tries
  margin = lead.abs().with_noun("try", "tries")
  if lead > 0 {
    "You beat the search by {margin}."
  } else if lead < 0 {
    "The search beat you by {margin}."
  } else {
    "You tied with the search."
  }
}

pub proof fn tassels_follow_the_notebooks(player: Notebook, search: Notebook) {
  claim if player.answer is some(own) and search.answer is some(other) {
    score(player, search) is some(both)
      and both.has(:solved)
      and both.has(:short) == (own.size() <= other.size())
      and both.has(:quick) == (player.trials.size < search.trials.size)
  }
}

// Doing better never loses a tassel.
pub proof fn rewards_doing_better(worse: Score, better: Score, tassel: Tassel) {
  require better.search == worse.search
  require better.player.tries <= worse.player.tries and better.player.steps <= worse.player.steps
  claim if worse.has(tassel) { better.has(tassel) }
}
