// A morning's notebook, which is kept in the browser and is the same in every tab.
import storage
import ./attempt { Attempt, Receipt }
import ./library { Number }
import ./morning { Morning }
import ./routine { Routine }
import ./score
import ./search { search }

// The number is read once, so a view that has one of these needs it as its key.
pub helper progress(number: Number, on.outside_change) {
  live saved =
    storage.slot("llama.morning.{number}", Attempt {}, on.outside_change: on.outside_change())

  pub live story = library.story(number)
  pub live notebook = @saved.value.restore(@story.morning)
  pub live rival = search(@story.morning)
  pub live final_score = score.score(@notebook, @rival)

  pub fn replay(routine: Routine, quoted: Int) -> Bool {
    save_replay(@saved, @story.morning, routine, quoted)
  }

  pub fn submit(routine: Routine, quoted: Int) -> Receipt? {
    save_answer(@saved, @story.morning, routine, quoted)
  }

  pub fn erase() { erase_save(@saved) }
}

// These three are outside the helper so that the claims in app.stet can name them. The first two
// change the newest save, which another tab may have changed since this one heard of it.
pub fn save_replay(
  saved: storage.slot<Attempt>,
  morning: Morning,
  routine: Routine,
  quoted: Int,
) -> Bool {
  saved.change(it => it.replay(morning, routine, quoted))
}

pub fn save_answer(
  saved: storage.slot<Attempt>,
  morning: Morning,
  routine: Routine,
  quoted: Int,
) -> Receipt? {
  saved.change(it => it.submit(morning, routine, quoted))
}

pub fn erase_save(saved: storage.slot<Attempt>) { saved.set(Attempt {}) }
