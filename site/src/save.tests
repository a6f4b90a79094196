import ./fixtures { hat_and_photo, routine_of, tassels_and_hen }
import ./library

const monday = library.story(1).morning
const cause = routine_of(hat_and_photo)
const hat = routine_of([10])
const photo = routine_of([22])

// These saves are written out to pin the stored layout, which counts steps from 0.
const solved_text = `{"tries":[[9,21],[21],[9]],"answer":[9,21]}`

fn load(text: Str) -> Save { json.try_decode<Save>(text) else panic("it's a save") }

fn practicing(routines: [Routine]) -> Save {
  var save = load(solved_text)
  expect save.start_over(monday, :practice)
  for routine in routines {
    expect save.replay(monday, routine, Quote { round: :practice, tries: 1 })
  }

  save
}

test "a save from before there was practice is the scored hunt, and is written as it was" {
  (text, tries) = each((`{"tries":[[9]]}`, 1), (solved_text, 3))
  save = load(text)
  expect save.round(monday) == :scored and save.notebook(monday).tries() == tries
  expect json.encode(save) == text
}

test "practice is saved beside the score" {
  expect json.encode(practicing([hat]))
    == `{"tries":[[9,21],[21],[9]],"answer":[9,21],"practice":{"tries":[[9]]}}`
}

test "an unsolved morning can't be started over" {
  var save = load(`{"tries":[[9]]}`)
  expect not save.start_over(
    monday,
    each(Consent.practice, :give_up, :erase(save.notebook(monday))),
  )
  expect save.notebook(monday).tries() == 1
}

test "a move that was meant for the other round is turned away" {
  var practice = practicing([]), scored = Save {}
  expect not practice.replay(monday, hat, Quote { round: :scored, tries: 9 })
  expect practice.submit(monday, cause, Quote { round: :scored, tries: 9 }) is none
  expect not scored.replay(monday, hat, Quote { round: :practice, tries: 9 })
  expect scored.submit(monday, cause, Quote { round: :practice, tries: 9 }) is none
}

test "starting over only erases the round that was agreed to" {
  shown = practicing([hat]).notebook(monday)
  expect practicing([hat]).start_over(monday, :erase(shown))
  expect practicing([hat, photo]).start_over(monday, :erase(shown))
  expect practicing([]).start_over(monday, :practice)
  expect not practicing([photo, hat]).start_over(monday, :erase(shown))
  expect not practicing([hat]).start_over(monday, :practice)
}

test "practice that's written into an unsolved save hides no try from the score" {
  var save = load(`{"tries":[[0]],"answer":[0],"practice":{"tries":[[9,21],[21],[9]]}}`)
  expect save.submit(monday, cause, Quote { round: :scored, tries: 3 })?.cost == 3
  expect save.round(monday) == :scored and save.scored_notebook(monday).tries() == 4
}

const friday = library.story(5).morning
const other_cause = routine_of(tassels_and_hen)
const in_second = Quote { round: :second, tries: 9 }

const friday_text = `{"tries":[[2,16],[16],[2]],"answer":[2,16]}`

fn hunting_again() -> Save {
  var save = load(friday_text)
  expect save.take_offer(friday) and save.replay(friday, routine_of([1]), in_second)
  save
}

test "a second hunt is saved beside the score" {
  expect json.encode(hunting_again())
    == `{"tries":[[2,16],[16],[2]],"answer":[2,16],"second":{"tries":[[0]]}}`
}

test "a second hunt is only open on a solved morning with another grudge, and no practice" {
  expect load(friday_text).is_second_open(friday) and load(friday_text).round(friday) == :scored
  (text, morning) = each(
    (`{"tries":[[2,16]],"second":{}}`, friday),
    (`{"answer":[2,16],"practice":{}}`, friday),
    (`{"answer":[9,21],"second":{}}`, monday),
  )
  var save = load(text)
  expect not save.is_second_open(morning) and not save.take_offer(morning)
  expect save.round(morning) != :second and not save.replay(morning, hat, in_second)
}

test "rounds that are written into an unsolved save don't come into play once it's solved" {
  var save = load(`{"practice":{"tries":[[0]]},"second":{"answer":[8,10,12,20,24]}}`)
  expect save.submit(friday, routine_of([3, 17]), Quote { round: :scored, tries: 3 })?.cost == 3
  expect json.encode(save) == friday_text and save.is_second_open(friday)
}

test "taking the offer again keeps its tries, and a win is final" {
  var save = hunting_again()
  expect save.take_offer(friday)
  expect save.submit(friday, other_cause, in_second)?.verdict == :accepted
  expect not save.take_offer(friday) and not save.replay(friday, hat, in_second)
  expect save.start_over(friday, each(Consent.practice, :give_up))
  won = save.second_score(friday) else panic("it's won")
  expect won.player.tries == 4 and won.search.tries == 29
  expect save.scored() == load(friday_text).scored()
}

test "an open second hunt is only given up by a yes to that, and practice can't win it" {
  var save = each(load(friday_text), hunting_again())
  expect not save.start_over(friday, :practice)
  expect not save.start_over(friday, :erase(save.notebook(friday)))
  expect save.start_over(friday, :give_up) and not save.take_offer(friday)
  expect save.submit(friday, other_cause, in_second) is none
  expect save.submit(friday, other_cause, Quote { round: :practice, tries: 3 })?.cost == 3
  expect save.second_score(friday) is none
}
