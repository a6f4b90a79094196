// The state of the morning that's being played.
import ./events { events }
import ./library { Number }
import ./notebook { Notebook }
import ./report
import ./routine { Position, Routine }
import ./staging

pub helper play(number: Number) {
  pub live story = library.story(number)
  pub live notebook = Notebook(@story.morning)
  pub var routine = Routine.whole()

  pub live outcome = @notebook.known(@routine)
  pub live scene = staging.at_rest(@story, @routine, @outcome)
  pub live report = report.of_routine(@story, @notebook, @routine)

  // What has been seen to happen in this routine, which is nothing until it's been tried.
  pub live seen = if @outcome is some(:sits | :stands) {
    events(@story.morning, @routine)
  } else {
    []
  }

  pub fn choose(routine: Routine) { @routine = routine }

  pub fn toggle(at: Position) { choose(@routine.with_run(at, at, not @routine.kept[at])) }
}
