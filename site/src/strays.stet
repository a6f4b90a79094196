// Makes up mornings for stray llamas. A number always gives the same one, so it can be shared.
import random { Rng }
import ./morning { Morning }
import ./routine { Routine, Schedule, step_count }
import ./search { search }
import ./step { Step, need }
import ./story { Coat, Story }
import ./temper { Grudge }

const packing_steps = 20
const longest_answer = 6

const names: List<Text> = [
  "Paloma", "Consuelo", "Nieves", "Pilar", "Socorro", "Milagros", "Quinoa", "Rosario", "Chabela",
  "Eulalia", "Pachita",
]

const morals: List<Text> = [
  "Any one of those she could have forgiven.",
  "It was the order that hurt.",
  "She has a system, and that was not it.",
  "The mountain will still be there tomorrow.",
  "She isn't angry. She is disappointed.",
  "Her grandmother warned her about mornings like this.",
]

pub fn stray(number: Size) -> Story {
  var rng = random.new(number)
  morning = invent_morning(edit rng)
  llama = names[number % names.size]
  Story {
    title: "Stray {number}",
    llama,
    coat: pick(edit rng, Coat.all),
    gossip: "Nobody knows {llama}. She has two grudges, of two or three steps each. Find one.",
    morals: Map.of(morning.grudges, grudge => (grudge, pick(edit rng, morals))),
    morning,
  }
}

fn pick<T: Copy>(edit rng: Rng, choices: [T]) -> T { choices[rng.below(choices.size)] }

// Proposes mornings at random until one is a good puzzle.
fn invent_morning(edit rng: Rng) -> Morning {
  loop {
    schedule = invent_schedule(edit rng)
    grudges = [invent_grudge(edit rng, schedule), invent_grudge(edit rng, schedule)]
    morning = Morning.of(schedule, grudges) else continue
    if is_good_puzzle(morning) { return morning }
  }
}

// Halving doesn't crack it, a treat cancels a grievance, and the comic comes out short.
fn is_good_puzzle(morning: Morning) -> Bool {
  (first, second) = Routine.whole().halves()
  if morning.grudges[0] == morning.grudges[1] { return false }
  if morning.sits(first) or morning.sits(second) { return false }
  if not any at in 0..step_count { temper.is_hummed(morning.grudges, morning.schedule, at) } {
    return false
  }

  search(morning).answer is some(answer) and answer.size() <= longest_answer
}

fn invent_schedule(edit rng: Rng) -> Schedule {
  var steps = invent_packing(edit rng)
  var extras = Step.all.filter(step => step.kind == :treat or step == :goat)
  dawdles = Step.all.filter(step => step.kind == :dawdling and step != :goat)
  while steps.size + extras.size < step_count { extras.push(pick(edit rng, dawdles)) }
  for extra in extras { steps.insert(rng.below(steps.size + 1), extra) }

  var schedule = [Step.sneeze; step_count]
  for at, step in steps { schedule[at] = step }
  schedule
}

// Grooming, strapping and loading, in roughly that order, with every need met.
fn invent_packing(edit rng: Rng) -> List<Step> {
  var waiting = Step.all.filter(step => step.kind is :grooming | :strapping | :loading)
  while waiting.size > packing_steps {
    unneeded = waiting.filter(step => not waiting.any(other => need(other) == step))
    dropped = pick(edit rng, unneeded)
    waiting.retain(step => step != dropped)
  }

  var packing = List<Step>()
  while not waiting.is_empty() {
    ready = waiting.filter(step => not waiting.any(other => need(step) == other))
    next = pick(edit rng, ready[..min(ready.size, 3)])
    waiting.retain(step => step != next)
    packing.push(next)
  }

  packing
}

// Two or three different steps, in an order in which they happen.
fn invent_grudge(edit rng: Rng, schedule: Schedule) -> Grudge {
  suspects =
    Routine.whole().positions().filter(at => schedule[at].kind != :treat and schedule[at] != :goat)
  loop {
    grudge = rng.sample(suspects, rng.between(2, 3)).sorted().map(at => schedule[at])
    if Set.of(grudge).size == grudge.size { return grudge }
  }
}
