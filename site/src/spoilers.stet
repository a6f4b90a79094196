// Between replays, the page tells nothing about her grudges that hasn't been paid for. These proofs
// cover the functions that game.stet and the views draw from.
import ./events { already_seen }
import ./marks
import ./notebook { Notebook }
import ./report
import ./routine { Position, Routine }
import ./staging
import ./story { Story }

// Two llamas have had the same morning and the same trials, but may hold quite different grudges,
// apart from any that's known. Nothing that's shown of a routine tells them apart, until it's been
// paid for.
pub proof fn grudges_stay_hidden(
  story: Story,
  notebook: Notebook,
  other_story: Story,
  other: Notebook,
  routine: Routine,
  at: Position,
) {
  require notebook.morning == story.morning and other.morning == other_story.morning
  require other_story.llama == story.llama and other_story.coat == story.coat
  require other.morning.schedule == notebook.morning.schedule and other.trials == notebook.trials
  require other.known_grudge == notebook.known_grudge and other.first_hunt == notebook.first_hunt

  // The buttons, the words and the pose.
  claim notebook.known_outcome(routine) == other.known_outcome(routine)
  claim notebook.is_old_news(routine) == other.is_old_news(routine)
  claim notebook.may_watch(routine) == other.may_watch(routine)
  claim notebook.cost_to_submit(routine) == other.cost_to_submit(routine)
  claim report.of_routine(story, notebook, routine)
    == report.of_routine(other_story, other, routine)
  claim staging.at_rest(story, routine, notebook.known_outcome(routine))
    == staging.at_rest(other_story, routine, other.known_outcome(routine))

  // The tags. Those of a routine that's been seen show her hums, which do depend on her grudges.
  claim if not notebook.has_seen(routine) {
    marks.at(notebook, routine, already_seen(notebook, routine), at)
      == marks.at(other, routine, already_seen(other, routine), at)
  }
}

// A page that showed nothing would hide them too, so this says what it does show.
pub proof fn the_ending_shows_once_it_is_paid_for(
  story: Story,
  notebook: Notebook,
  routine: Routine,
  at: Position,
) {
  require notebook.morning == story.morning

  spec pose = staging.at_rest(story, routine, notebook.known_outcome(routine)).pose
  spec mark = marks.at(notebook, routine, already_seen(notebook, routine), at)
  claim if not story.morning.allows(routine) {
    pose == :standing and mark is :unmarked | :stuck
  } else if not notebook.has_seen(routine) {
    (pose == if notebook.is_old_news(routine) { :sitting } else { :standing }) and mark == :unmarked
  } else if story.morning.sits(routine) {
    pose == :sitting
  } else {
    pose == :walking
  }
}
