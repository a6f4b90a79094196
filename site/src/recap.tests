import ./events { events }
import ./helpers { morning_of }
import ./library
import ./step { Step }
import ./temper { Grudge }

fn texts(morning: Morning) -> List<Text> { lines(morning).map(line => line.text(morning.schedule)) }

expect [listed(["A"]), listed(["A", "B"]), listed(["A", "B", "C", "D"])]
  == ["A", "A and B", "A, B, C and D"]

test "a treat with nothing to cancel has no line, and nor has anything after her mind is made up" {
  steps = [Step.photo, :apple, :hat, :photo, :map, :carrot, :goat, :clover, :map, :watch]
  expect texts(morning_of(steps, [[:map, :watch], [:hat, :photo]]))
    == ["She made up her mind at “Take her photo” (4)."]
}

test "a treat names what counted toward each grudge, in the morning's order, and a shared step once" {
  steps = [Step.hat, :sneeze, :hat, :map, :apple, :hat, :goat, :carrot, :sneeze, :watch]
  expect texts(morning_of(steps, [[:hat, :map, :photo], [:hat, :sneeze, :watch]])) == [
    "“Offer an apple” (5) made up for “Put on her hat” (1), “Sneeze” (2) and “Unfold the map” (4).",
    "The goat took “Offer a carrot” (8).",
    "She made up her mind at “Check your watch” (10).",
  ]
}

test "two grudges can count different copies of a step" {
  steps = [Step.photo, :hat, :photo, :photo, :apple, :photo, :map]
  expect texts(morning_of(steps, [[:photo, :map], [:hat, :photo, :watch]]))[0]
    == "“Offer an apple” (5) made up for “Take her photo” (1), “Put on her hat” (2) and “Take her photo” (3)."
}

// The rules in README.md, in one pass over the morning, with none of temper.stet.
fn plain_lines(schedule: Schedule, grudges: [Grudge]) -> List<Line> {
  var told = List<Line>(), counted = List<Position>(), is_goat_hungry = false
  var progress = List.filled(grudges.size, 0)
  for position, step in schedule {
    if step == :goat {
      is_goat_hungry = true
    } else if step.kind == :treat and is_goat_hungry {
      is_goat_hungry = false
      told.push(Line { position, turn: :stolen })
    } else if step.kind == :treat {
      if not counted.is_empty() { told.push(Line { position, turn: :made_up_for(counted) }) }
      counted.clear()
      progress.fill(0)
    }

    for i, grudge in grudges {
      if step != grudge[progress[i]] { continue }
      progress[i] += 1
      if progress[i] == grudge.size { return told + [Line { position, turn: :made_up_her_mind }] }
      if not counted.has(position) { counted.push(position) }
    }
  }

  panic("she sits after the whole morning")
}

fn expect_true_lines(morning: Morning) {
  told = lines(morning)
  expect told == plain_lines(morning.schedule, morning.grudges)

  decided = told[told.size - 1].position
  clues = events(morning, Routine.whole()).filter(
    event => event.reaction == :hummed or (event.reaction == :stolen and event.position < decided)
  )
  expect told[..told.size - 1].map(line => (line.position, line.turn == :stolen))
    == clues.map(event => (event.position, event.reaction == :stolen))
}

test "every morning's lines match a plain model, and the hums and thefts of its replay" {
  set_time_limit(120s)
  for number in 1..=library.last_number { expect_true_lines(library.story(number).morning) }
}

const few_steps: List<Step> = [:hat, :photo, :map, :goat, :apple, :carrot]

type Choice = Int where 0 <= it < 6

test "so do those of a morning that's full of repeated steps" (choices: [Choice; 27]) {
  steps = choices.map(choice => few_steps[choice]) + [:hat, :photo, :map]
  expect_true_lines(morning_of(steps, [
    [:hat, :photo, :map],
    [:photo, :hat, :hat],
    [:hat, :map, :map],
  ]))
}
