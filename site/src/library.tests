import codec
import sha256 { sha256 }
import ./routine { Routine }
import ./search { search, search_again }

expect [story(1).title, story(5).title, story(6).title] == ["Monday", "Friday", "Stray 6"]
expect [after(1), after(5), after(998), after(999)] == [2, 6, 999, 6]

test "every morning can be made and solved, and halving alone solves none" {
  set_time_limit(120s)
  for number in 1..=last_number {
    told = story(number)
    answer = search(told.morning).answer else panic("morning {number} wasn't solved")
    expect 2 <= answer.size() <= 6
    expect told.morning.grudges.all(grudge => told.morals.has(grudge))
    (first, second) = Routine.whole().halves()
    expect not told.morning.sits(first) and not told.morning.sits(second)
  }
}

// Links and saved games only name a morning by its number.
test "a stray's morning doesn't change" {
  morning = story(6).morning
  expect morning.schedule[..6]
    == [:comb_tail, :wash_face, :brush_neck, :carrot, :sneeze, :fly_spray]
  expect morning.grudges == [[:photo, :cinch], [:sneeze, :pan]]
}

fn fingerprint(lines: [Text]) -> Text { codec.hex(sha256(lines.join("\n"))[..6]) }

fn puzzle_line(told: Story) -> Text {
  schedule = told.morning.schedule.map(step => step.name).join(" ")
  grudges = told.morning.grudges.map(grudge => grudge.map(step => step.name).join(" ")).join(", ")
  "{told.title}, {told.llama}, {told.coat.name}: {schedule}; {grudges}"
}

fn search_line(told: Story) -> Text {
  notebook = search(told.morning)
  answer = notebook.answer else panic("{told.title} wasn't solved")
  "{notebook.tries()} tries: {answer.positions().map(at => "{at}").join(" ")}"
}

// Of the puzzles, and of what the search made of them.
fn fingerprints(first: Number, last: Number) -> (Text, Text) {
  var stories = List<Story>()
  for number in first..=last { stories.push(story(number)) }
  (fingerprint(stories.map(puzzle_line)), fingerprint(stories.map(search_line)))
}

// If this fails, a link that someone has shared now leads to another puzzle, or to another score
// to beat. README.md lists what they depend on. Undo the change, and don't paste in new figures.
test "no morning changes, and nor does the search's score on it" {
  set_time_limit(120s)
  expect fingerprints(1, 5) == ("6c312d6c903f", "29c4310d2132")
  expect fingerprints(6, 199) == ("2524c785cfc0", "b3649e68c623")
  expect fingerprints(200, 399) == ("5ec2147d208f", "1e6827cbeacc")
  expect fingerprints(400, 599) == ("cbde729fcc2e", "72851a72baaf")
  expect fingerprints(600, 799) == ("aacab88fd091", "aa4691bb1a04")
  expect fingerprints(800, 999) == ("4e3c76c96035", "5854947f9ec2")
}

// A rosette's color is worked out again from these, so a change would alter one that's been earned.
test "the second search's score doesn't change, on any morning" {
  set_time_limit(120s)
  var lines = List<Text>()
  for number in 1..=last_number {
    morning = story(number).morning
    for known_grudge in morning.grudges {
      lines.push("{number}: {search_again(morning, known_grudge)?.tries() else 0}")
    }
  }

  expect lines[4..6] == ["5: 18", "5: 29"]
  expect fingerprint(lines) == "785f9dfb45d6"
}

test "every grudge is two or three different steps, and neither a treat nor the goat" {
  set_time_limit(120s)
  for number in 1..=last_number {
    morning = story(number).morning
    for grudge in morning.grudges {
      expect 2 <= grudge.size <= 3 and Set.of(grudge).size == grudge.size
      expect grudge.all(step => step.kind != :treat and step != :goat)
    }

    // A stray's hint says that she has two.
    if is_stray(number) { expect Set.of(morning.grudges).size == 2 }
  }
}
