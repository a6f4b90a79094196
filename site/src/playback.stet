// Acts out a replay, a step at a time. Its try has been paid for before it starts.
import ./events { Event, events }
import ./morning { Morning }
import ./notebook { Notebook }
import ./routine { Routine }
import ./staging

// The page goes on showing the notebook from `before`, which doesn't give away the ending.
pub data Showing { before: Notebook, seen: List<Event> = [] }

// `on.finish` is called when the ending is due, whether the replay ran out or was skipped.
pub helper playback(morning: Morning, on.finish) {
  pub var showing: Showing? = none

  pub action start(routine: Routine, before: Notebook) {
    restart if running

    @showing = Showing { before }
    await sleep(staging.opening_pause)
    all = events(morning, routine)
    for event in all {
      if edit @showing is some(showing) { showing.seen.push(event) }
      await sleep(staging.time_for(event, all.size))
    }

    finish()
  }

  pub fn finish() {
    drop()
    on.finish()
  }

  // For when the player has moved on, and isn't waiting for the ending.
  pub fn drop() {
    start.stop()
    @showing = none
  }
}
