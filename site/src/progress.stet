// A morning's score, its second hunt and its practice round, which are kept in the browser and are
// the same in every tab.
import storage
import ./attempt { Receipt }
import ./library { Number }
import ./morning { Morning }
import ./routine { Routine }
import ./save { Consent, Quote, Save }
import ./score { Prizes }
import ./search { search }

// The number is read once, so a view that has one of these needs it as its key.
pub helper progress(number: Number, on.outside_change) {
  live saved = storage.slot(
    "llama.morning.{number}",
    Save {},
    shows_notice: false,
    on.outside_change: on.outside_change(),
  )

  // Replaying the whole of a fresh morning can fail to save too, but leaves nothing to lose.
  pub live is_unsaved = @saved.has_failed and @saved.value != Save {}

  pub live story = library.story(number)
  pub live first_search = search(@story.morning)

  // The round that's being played.
  pub live round = @saved.value.round(@story.morning)
  pub live notebook = @saved.value.notebook(@story.morning)

  pub live tries_to_beat = if @round == :second and @second_search is some(second) {
    second.tries()
  } else {
    @first_search.tries()
  }

  // The scored hunt. Its score is the one that counts, whatever is played after it.
  pub live scored_notebook = @saved.value.scored_notebook(@story.morning)
  pub live counted_score = score.score(@scored_notebook, @first_search)

  pub live second_notebook = @saved.value.second_notebook(@story.morning)
  pub live second_search = @saved.value.second_search(@story.morning)
  pub live second_score = @saved.value.second_score(@story.morning)
  pub live is_second_open = @saved.value.is_second_open(@story.morning)

  pub live prizes = Prizes { score: @counted_score, rosette: @second_score?.rosette() }

  pub fn replay(routine: Routine, quoted: Int) -> Bool {
    save_replay(@saved, @story.morning, routine, Quote { round: @round, tries: quoted })
  }

  pub fn submit(routine: Routine, quoted: Int) -> Receipt? {
    save_answer(@saved, @story.morning, routine, Quote { round: @round, tries: quoted })
  }

  pub fn take_offer() -> Bool { save_offer(@saved, @story.morning) }

  pub fn start_over(agreed: Consent) -> Bool { save_start_over(@saved, @story.morning, agreed) }
}

// These four are outside the helper so that the claims in app.stet can name them. They change the
// newest save, which another tab may have changed since this one heard of it.
pub fn save_replay(
  saved: storage.slot<Save>,
  morning: Morning,
  routine: Routine,
  quote: Quote,
) -> Bool {
  saved.change(it => it.replay(morning, routine, quote))
}

pub fn save_answer(
  saved: storage.slot<Save>,
  morning: Morning,
  routine: Routine,
  quote: Quote,
) -> Receipt? {
  saved.change(it => it.submit(morning, routine, quote))
}

pub fn save_offer(saved: storage.slot<Save>, morning: Morning) -> Bool {
  saved.change(it => it.take_offer(morning))
}

pub fn save_start_over(saved: storage.slot<Save>, morning: Morning, agreed: Consent) -> Bool {
  saved.change(it => it.start_over(morning, agreed))
}
