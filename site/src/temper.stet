// How a llama takes a list of steps. Nothing here has any state, so every trial has a fresh llama.
import ./step { Step }

// The steps that offend her when they come in this order, whatever else comes between them.
pub type Grudge = List<Step> where it.size >= 1

// The spec functions state the rules, and call none of the code that's proved to follow them.

// Once the goat is in, he takes the next treat, and is then content.
pub spec fn goat_takes(steps: [Step], at: Int) -> Bool {
  0 <= at < steps.size and steps[at].kind == :treat and any entry in 0..at {
    steps[entry] == :goat and every between in entry + 1..at { steps[between].kind != :treat }
  }
}

pub spec fn she_eats(steps: [Step], at: Int) -> Bool {
  0 <= at < steps.size and steps[at].kind == :treat and not goat_takes(steps, at)
}

// These places hold the grudge's steps in order, and she eats no treat among them.
pub spec fn offends_at(grudge: Grudge, steps: [Step], places: [Int]) -> Bool {
  places.size == grudge.size
    and (every i, at in places { 0 <= at < steps.size and steps[at] == grudge[i] })
    and (every i in 0..places.size {
      every j in 0..i { places[j] < places[i] }
    })
    and (every at in places[0]..=places[places.size - 1] { not she_eats(steps, at) })
}

pub spec fn completes(grudge: Grudge, steps: [Step]) -> Bool {
  any places: List<Int> { offends_at(grudge, steps, places) }
}

pub spec fn completes_any(grudges: [Grudge], steps: [Step]) -> Bool {
  any grudge in grudges { completes(grudge, steps) }
}

// The grudge's first step has been done, and she's eaten no treat since.
pub spec fn has_begun(grudge: Grudge, steps: [Step]) -> Bool {
  any start in 0..steps.size {
    steps[start] == grudge[0] and every at in start..steps.size { not she_eats(steps, at) }
  }
}

// She hums at a treat that cancels a grudge, unless some other grudge is already complete.
pub spec fn she_hums(grudges: [Grudge], steps: [Step], at: Int) -> Bool {
  she_eats(steps, at)
    and (any grudge in grudges { has_begun(grudge, steps[..at]) })
    and not completes_any(grudges, steps[..at])
}

// The step here could be the next to count toward the grudge, after those in the first `done`
// places.
spec fn could_count(grudge: Grudge, steps: [Step], places: [Int], done: Int, at: Int) -> Bool {
  0 <= at < steps.size
    and steps[at] == grudge[done]
    and (done == 0 or places[done - 1] < at)
    and every later in at..steps.size { not she_eats(steps, later) }
}

// These places hold all that counts toward an unfinished grudge, and each is the first that could.
pub spec fn counts_so_far(grudge: Grudge, steps: [Step], places: [Int]) -> Bool {
  places.size < grudge.size
    and (every i, place in places {
      could_count(grudge, steps, places, i, place)
        and every at in 0..place { not could_count(grudge, steps, places, i, at) }
    })
    and every at in 0..steps.size { not could_count(grudge, steps, places, places.size, at) }
}

pub fn is_stolen(steps: [Step], at: Size) -> Bool {
  require at < steps.size
  claim result == goat_takes(steps, at)

  steps[at].kind == :treat
    and steps[..at].last_where(step => step == :goat or step.kind == :treat) == :goat
}

pub fn is_eaten(steps: [Step], at: Size) -> Bool {
  require at < steps.size
  claim result == she_eats(steps, at)

  steps[at].kind == :treat and not is_stolen(steps, at)
}

// The places of the steps that she's holding against you at the end. A treat cancels an unfinished
// grudge, but once it's complete her mind is made up.
pub fn slights(grudge: Grudge, steps: [Step]) -> List<Int> {
  claim if result.size == grudge.size { offends_at(grudge, steps, result) }
  claim every places: List<Int> {
    if offends_at(grudge, steps, places) { result.size == grudge.size }
  }

  claim if result.size != grudge.size { result.is_empty() == not has_begun(grudge, steps) }
  claim if result.size != grudge.size { counts_so_far(grudge, steps, result) }

  var held = List<Int>()
  for at, step in steps {
    // She's holding the start of the grudge, in order, and has eaten no treat since it began.
    invariant held.size < grudge.size
    invariant every i, place in held { 0 <= place < at and steps[place] == grudge[i] }
    invariant every i in 0..held.size {
      every j in 0..i { held[j] < held[i] }
    }

    invariant if held.size > 0 {
      every place in held[0]..at { not she_eats(steps, place) }
    }

    // She's never behind any other way of finding the grudge in these steps.
    invariant every places: List<Int> {
      if offends_at(grudge, steps, places) { places[held.size] >= at }
    }

    if is_eaten(steps, at) {
      held.clear()
    } else if step == grudge[held.size] {
      held.push(at)
      if held.size == grudge.size { break }
    }
  }

  held
}

pub fn is_offended(grudge: Grudge, steps: [Step]) -> Bool {
  claim result == completes(grudge, steps)

  slights(grudge, steps).size == grudge.size
}

pub fn sits(grudges: [Grudge], steps: [Step]) -> Bool {
  claim result == completes_any(grudges, steps)

  // She's never unfair: she only sits if you really did every step of one of her grudges.
  claim if result {
    any grudge in grudges {
      every step in grudge { steps.has(step) }
    }
  }

  grudges.any(grudge => is_offended(grudge, steps))
}

// Whether the step here is a treat that makes her hum.
pub fn is_hummed(grudges: [Grudge], steps: [Step], at: Size) -> Bool {
  require at < steps.size
  claim result == she_hums(grudges, steps, at)

  earlier = steps[..at]
  is_eaten(steps, at)
    and not sits(grudges, earlier)
    and grudges.any(grudge => not slights(grudge, earlier).is_empty())
}

// Once a grudge is complete, no treat or other step that comes later gets her up again.
pub proof fn stays_offended(grudges: [Grudge], steps: [Step], done: Size) {
  require done <= steps.size
  claim if completes_any(grudges, steps[..done]) { completes_any(grudges, steps) }
}
