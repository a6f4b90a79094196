import ./library

const monday = library.story(1).morning
const hat_and_photo = Routine.keeping([9, 21])
const hat = Routine.keeping([9])
const photo = Routine.keeping([21])

const solved_text = `{"tries":[[9,21],[21],[9]],"answer":[9,21]}`

fn load(text: Str) -> Save { json.try_decode<Save>(text) else panic("it's a save") }

fn practicing(routines: [Routine]) -> Save {
  var save = load(solved_text)
  expect save.start_over(monday, none)
  for routine in routines {
    expect save.replay(monday, routine, Quote { round: :practice, tries: 1 })
  }

  save
}

test "a save from before there was practice is the scored hunt, and is written as it was" {
  (text, tries) = each((`{"tries":[[9]]}`, 1), (solved_text, 3))
  save = load(text)
  expect save.round(monday) == :scored and save.notebook(monday).tries() == tries
  expect json.encode(save) == text
}

test "practice is saved beside the score" {
  expect json.encode(practicing([hat]))
    == `{"tries":[[9,21],[21],[9]],"answer":[9,21],"practice":{"tries":[[9]]}}`
}

test "an unsolved morning can't be started over" {
  var save = load(`{"tries":[[9]]}`)
  expect not save.start_over(monday, each(none, some(save.notebook(monday))))
  expect save.notebook(monday).tries() == 1
}

test "a move that was meant for the other round is turned away" {
  var practice = practicing([]), scored = Save {}
  expect not practice.replay(monday, hat, Quote { round: :scored, tries: 9 })
  expect practice.submit(monday, hat_and_photo, Quote { round: :scored, tries: 9 }) is none
  expect not scored.replay(monday, hat, Quote { round: :practice, tries: 9 })
  expect scored.submit(monday, hat_and_photo, Quote { round: :practice, tries: 9 }) is none
}

test "starting over only erases the round that was agreed to" {
  shown = practicing([hat]).notebook(monday)
  expect practicing([hat]).start_over(monday, shown)
  expect practicing([hat, photo]).start_over(monday, shown)
  expect practicing([]).start_over(monday, none)
  expect not practicing([photo, hat]).start_over(monday, shown)
  expect not practicing([hat]).start_over(monday, none)
}

test "practice that's written into an unsolved save hides no try from the score" {
  var save = load(`{"tries":[[0]],"answer":[0],"practice":{"tries":[[9,21],[21],[9]]}}`)
  expect save.submit(monday, hat_and_photo, Quote { round: :scored, tries: 3 })?.cost == 3
  expect save.round(monday) == :scored and save.scored_notebook(monday).tries() == 4
}
