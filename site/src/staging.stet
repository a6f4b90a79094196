// Decides what the stage shows.
import ./art/llama { Mood, Pose }
import ./art/scene { Scene }
import ./events { Event }
import ./needs
import ./notebook { Outcome }
import ./routine { Routine }
import ./story { Story }

pub const opening_pause = 250ms

table bearing(outcome: Outcome?) -> (Pose, Mood) {
  none              => (:standing, :calm)
  some(:impossible) => (:standing, :wary)
  some(:sits)       => (:sitting, :haughty)
  some(:stands)     => (:walking, :pleased)
}

// Between replays she wears the chosen routine, and only shows how it ends if that's known.
pub fn at_rest(story: Story, routine: Routine, outcome: Outcome?) -> Scene {
  schedule = story.morning.schedule
  (pose, mood) = bearing(outcome)
  stuck = needs.stuck(schedule, routine).map(at => schedule[at])
  Scene { coat: story.coat, done: routine.steps(schedule), stuck, pose, mood }
}

// She keeps a straight face until the end, apart from enjoying her treats.
pub fn mid_replay(story: Story, so_far: [Event]) -> Scene {
  claim result.pose == :standing and result.mood is :calm | :pleased

  now = so_far.last()
  mood = if now?.reaction is some(:eaten | :hummed) { Mood.pleased } else { :calm }
  Scene { coat: story.coat, done: so_far.map(event => event.step), mood, now }
}

// A long routine goes faster, but always lingers on a clue.
pub fn time_for(event: Event, routine_size: Int) -> Duration {
  if event.reaction is :hummed | :stolen { return 800ms }
  Duration.from_ms((2400 / routine_size).clamp(100, 450))
}
