// What the page says about the chosen routine.
import ./needs
import ./notebook { Notebook, submitted }
import ./routine { Position, Routine, Schedule }
import ./story { Story }

pub type Tone = neutral | sat | stood | refused | old_news

pub data Report { tone: Tone, headline: Text, detail: Text }

// An answer that was turned down, because it has a step to spare or else because she stands.
pub data Refusal { spare: Position?, cost: Int }

pub fn of_routine(story: Story, notebook: Notebook, routine: Routine) -> Report {
  claim result.tone
    == if not notebook.morning.allows(routine) {
      Tone.refused
    } else if notebook.is_old_news(routine) {
      :old_news
    } else if routine == Routine.empty() or not notebook.has_seen(routine) {
      :neutral
    } else if notebook.morning.sits(routine) {
      :sat
    } else {
      :stood
    }

  if notebook.old_news(routine) is some(slights) {
    names = slights.map(at => step_name(story.morning.schedule, at)).join(", then ")
    return Report {
      tone: :old_news,
      headline: "That's old news, so it costs no try.",
      detail: "You know that she sits after {names}.",
    }
  }

  steps = routine.size().with_noun("step", "steps")
  if routine == Routine.whole() {
    return Report {
      tone: :sat,
      headline: "Thirty ordinary steps, and {story.llama} sat.",
      detail: "A few of them offended her. Leave some out, and replay the morning to find which.",
    }
  }

  if routine == Routine.empty() {
    return Report {
      tone: :neutral,
      headline: "No steps at all.",
      detail: "Pick at least one to replay.",
    }
  }

  (tone, headline, detail) = match notebook.known_outcome(routine) {
    none => (Tone.neutral, "{steps}, not tried yet.", "Will a fresh {story.llama} sit, or stand?")
    some(:impossible) => (
      Tone.refused,
      "That can't be done, so it costs no try.",
      gaps(story.morning.schedule, routine),
    )
    some(:sits) => (
      :sat,
      "She sits, after {steps}.",
      "A cause is in here. Trim it further, or give it as your answer.",
    )
    some(:stands) => (
      :stood,
      "She stands, after {steps}.",
      "Some of the cause is missing, or else a treat made up for it.",
    )
  }

  Report { tone, headline, detail }
}

pub fn of_replay(story: Story) -> Report {
  Report {
    tone: :neutral,
    headline: "Replaying the morning…",
    detail: "This is a fresh {story.llama}, who remembers nothing.",
  }
}

pub fn of_refusal(story: Story, notebook: Notebook, routine: Routine, refusal: Refusal) -> Report {
  reason = if refusal.spare is some(at) {
    "She still sits without {step_name(story.morning.schedule, at)}."
  } else {
    "She stands, and an answer has to make her sit."
  }

  cost = if refusal.cost == 0 {
    why_free(notebook, routine, refusal.spare)
  } else {
    "Checking took {refusal.cost.with_noun("try", "tries")}."
  }

  Report { tone: :refused, headline: "That's not the answer yet.", detail: "{reason} {cost}" }
}

const cites_notebook = "Your notebook already showed that."
const cites_old_news = "That leaves the grudge you know, so checking took no try."

fn why_free(notebook: Notebook, routine: Routine, spare: Position?) -> Text {
  cited = if spare is some(at) { routine.without(at) } else { routine }
  if notebook.entry(cited) is none { cites_old_news } else { cites_notebook }
}

// Whatever answer is refused, the notebook is cited just when it has the row, and otherwise the
// routine really is old news.
pub proof fn a_free_refusal_cites_what_is_so(before: Notebook, answer: Routine) {
  spec after = submitted(before, answer).0
  spec verdict = submitted(before, answer).1
  claim if verdict == :stands {
    after.has_seen(answer) and why_free(after, answer, none) == cites_notebook
  }

  claim if verdict is :spare(at) {
    if after.has_seen(answer.without(at)) {
      why_free(after, answer, at) == cites_notebook
    } else {
      why_free(after, answer, at) == cites_old_news and after.is_old_news(answer.without(at))
    }
  }
}

// Says why a routine is impossible. The first stuck step is named, and the cards mark the rest.
fn gaps(schedule: Schedule, routine: Routine) -> Text {
  stuck = needs.stuck(schedule, routine)
  supplier = needs.supplier(schedule, stuck[0]) else panic("the whole morning meets every need")
  reason = "{step_name(schedule, stuck[0])} needs {step_name(schedule, supplier)} first."
  others = (stuck.size - 1).with_noun("more step is", "more steps are")
  if stuck.size == 1 { reason } else { "{reason} {others} stuck too." }
}

pub fn step_name(schedule: Schedule, at: Position) -> Text { "“{schedule[at].label}” ({at + 1})" }
