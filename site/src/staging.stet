// Decides what the stage shows.
import ./art/llama { Mood, Pose }
import ./art/scene { Scene }
import ./needs
import ./notebook { Outcome }
import ./routine { Routine }
import ./story { Story }

table bearing(outcome: Outcome?) -> (Pose, Mood) {
  none              => (:standing, :calm)
  some(:impossible) => (:standing, :wary)
  some(:sits)       => (:sitting, :haughty)
  some(:stands)     => (:walking, :pleased)
}

// Between replays she wears the chosen routine, and only shows how it ends if that's known.
pub fn at_rest(story: Story, routine: Routine, outcome: Outcome?) -> Scene {
  schedule = story.morning.schedule
  (pose, mood) = bearing(outcome)
  loose = needs.stranded(schedule, routine).map(at => schedule[at])
  Scene { coat: story.coat, done: routine.steps(schedule), loose, pose, mood }
}
