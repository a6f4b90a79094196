// Plays Friday at random in two tabs, and compares what they show with a plain model. The model is
// written from README.md, by the numbers on the cards, and calls none of the page's code.
import random { Rng }
import test_tabs { BrowserTab, css, open_tab }
import ./driver {
  click_step, detail, efforts, headline, is_practice, is_second_hunt, keep_only, kept, marks, offer,
  panels, recap_lines, replay, tries,
}

with test_tabs

const toenails = 3
const apple = 7
const tassels = 9
const blanket = 11
const goat = 12
const saddle = 13
const socks = 17
const carrot = 18
const tent = 21
const hen = 25
const clover = 28

const cards: List<Int> = [
  toenails,
  apple,
  tassels,
  blanket,
  goat,
  saddle,
  socks,
  carrot,
  tent,
  hen,
  clover,
]

const treats: List<Int> = [apple, carrot, clover]
const short_cause: List<Int> = [toenails, socks]
const long_cause: List<Int> = [tassels, blanket, saddle, tent, hen]

fn needed_by(card: Int) -> Int? {
  if card == saddle { return blanket }
  if card == tent { return saddle }
  if card == hen { return tent }
  none
}

fn is_stuck(routine: [Int], card: Int) -> Bool {
  needed_by(card) is some(needed) and not routine.has(needed)
}

fn is_possible(routine: [Int]) -> Bool { not routine.any(card => is_stuck(routine, card)) }

fn without(routine: [Int], card: Int) -> List<Int> { routine.filter(other => other != card) }

// The possible routines that have one step less.
fn cuts(routine: [Int]) -> List<List<Int>> {
  routine.map(card => without(routine, card)).filter(cut => is_possible(cut))
}

// A grudge goes by its last step, the socks or the hen.
data Ending { completed: List<Int> = [], tags: Map<Int, Text> = Map() }

fn ending(routine: [Int]) -> Ending {
  var end = Ending {}, begun = List<Int>(), is_goat_hungry = false
  for card in routine {
    if card == toenails or card == tassels { begun.push(card) }
    if card == socks and begun.has(toenails) { end.completed.push(socks) }
    if card == hen and begun.has(tassels) { end.completed.push(hen) }
    if card == goat { is_goat_hungry = true }
    if not treats.has(card) { continue }
    if is_goat_hungry {
      is_goat_hungry = false
      end.tags[card] = "goat ate it"
    } else {
      if not begun.is_empty() and end.completed.is_empty() { end.tags[card] = "♥ hummed" }
      begun.clear()
    }
  }

  end
}

fn sits(routine: [Int]) -> Bool { not ending(routine).completed.is_empty() }

// The tries and the steps of the first accepted answer. After that comes a second hunt, or
// practice.
data Score { tries: Int, steps: Int }

// The search takes 18 tries to get down to 2 steps.
fn Score.tassels(self) -> Int { 1 + Int(@steps <= 2) + Int(@tries < 18) }

data Model {
  tried: List<List<Int>> = [],
  score: Score? = none,
  known_grudge: Int? = none,  // These two are for a second hunt.
  first_hunt: List<List<Int>> = [],
}

fn Model.is_practice(self) -> Bool { @score is not none and @known_grudge is none }

fn Model.has_seen(self, routine: List<Int>) -> Bool {
  @tried.has(routine) or @first_hunt.has(routine)
}

fn Model.is_old_news(self, routine: List<Int>) -> Bool {
  @known_grudge is some(grudge) and is_possible(routine) and ending(routine).completed.has(grudge)
}

fn Model.pay_for(edit self, routine: List<Int>) {
  if not @has_seen(routine) { @tried.push(routine) }
}

fn Model.known_spare(self, routine: [Int]) -> Int? {
  routine.first_where(card => {
    cut = without(routine, card)
    @is_old_news(cut) or (@has_seen(cut) and sits(cut))
  })
}

fn Model.can_replay(self, routine: List<Int>) -> Bool {
  not routine.is_empty()
    and is_possible(routine)
    and (@has_seen(routine) or not @is_old_news(routine))
}

fn Model.can_answer(self, routine: List<Int>) -> Bool {
  @can_replay(routine) and not @is_old_news(routine) and (sits(routine) or not @has_seen(routine))
}

fn Model.quote(self, routine: List<Int>) -> Int {
  replays = if @known_spare(routine) is not none { [routine] } else { [routine] + cuts(routine) }
  replays.count(other => not @has_seen(other))
}

// Pays for the check, and returns the spare step that it finds.
fn Model.check_answer(edit self, routine: List<Int>) -> Int? {
  @pay_for(routine)
  if not sits(routine) { return none }
  if @known_spare(routine) is some(card) { return card }
  for card in routine {
    cut = without(routine, card)
    if not is_possible(cut) { continue }
    @pay_for(cut)
    if sits(cut) { return card }
  }

  none
}

fn Model.tag(self, routine: List<Int>, card: Int) -> Text? {
  if is_stuck(routine, card) { return "needs {try needed_by(card)}" }
  if not @has_seen(routine) { return none }
  if ending(routine).tags.get(card) is some(tag) { return tag }
  if not sits(routine) { return none }
  if @is_old_news(without(routine, card)) and not @is_old_news(routine) { return "spare" }
  if not @has_seen(without(routine, card)) { return none }
  if sits(without(routine, card)) { "spare" } else { "✓ matters" }
}

// The headline and her pose.
fn Model.stage(self, routine: List<Int>) -> (Text, Text) {
  steps = routine.size.with_noun("step", "steps")
  if routine.is_empty() { return ("No steps at all.", "standing") }
  if not is_possible(routine) {
    return ("That can't be done, so it costs no try.", "standing")
  }

  if @is_old_news(routine) { return ("That's old news, so it costs no try.", "sitting") }
  if not @has_seen(routine) { return ("{steps}, not tried yet.", "standing") }
  if sits(routine) { return ("She sits, after {steps}.", "sitting") }
  ("She stands, after {steps}.", "walking")
}

fn expect_hunt(tab: BrowserTab, model: Model, routine: List<Int>, was_refused: Bool = false) {
  (words, pose) = model.stage(routine)
  expect kept(tab) == routine and tries(tab) == model.tried.size
  expect is_practice(tab) == model.is_practice()
  expect is_second_hunt(tab) == (model.known_grudge is not none)
  expect tab.is_visible("Start over") == model.is_practice()
  expect tab.count(css("nav .earned")) == (model.score?.tassels() else 0)
  expect headline(tab) == if was_refused { "That's not the answer yet." } else { words }
  expect tab.attribute(css(".yard"), "aria-label") == "La Duquesa, {pose}"
  expect marks(tab) == routine.filter_map(card => model.tag(routine, card))

  endings: List<Text> = (model.first_hunt + model.tried).reversed()
    .map(tried => if sits(tried) { "sat" } else { "stood" })
  expect tab.texts(css(".notebook .ending")) == endings + ["sat"]

  replay_cost = if not model.can_replay(routine) {
    ""
  } else if model.has_seen(routine) {
    "free"
  } else {
    "1 try"
  }

  expect tab.texts(css("#replay-cost")).join("") == replay_cost

  quote = model.quote(routine)
  answer_cost = if not model.can_answer(routine) {
    ""
  } else if quote == 0 {
    "free"
  } else {
    "up to {quote.with_noun("try", "tries")} to check"
  }

  expect tab.texts(css("#answer-cost")).join("") == answer_cost
}

const how_it_went: List<Text> = [
  "“Offer an apple” ({apple}) made up for “Trim her toenails” ({toenails}).",
  "The goat took “Offer a carrot” ({carrot}).",
  "She made up her mind at “Perch the hen” ({hen}).",
]

fn expect_result(tab: BrowserTab, model: Model, answer: [Int], score: Score) {
  effort = "{model.tried.size} tries, to get down to {answer.size} steps"
  expect efforts(tab) == [effort, "18 tries, to get down to 2 steps"]
  for place in [".award", "nav"] { expect tab.count(css("{place} .earned")) == score.tassels() }
  expect is_practice(tab) == (model.score is not none)
  if model.score is not none {
    tassels_earned = score.tassels().with_noun("tassel", "tassels")
    expect tab.texts(css(".counted"))
      == ["{score.tries} tries, to get down to {score.steps} steps, for {tassels_earned}"]
  }

  expect panels(tab) == answer
  expect tab.has_text(css(".moral"), if answer.has(hen) { "chicken" } else { "pedicure" })

  // Friday's scored result always leaves a second hunt open.
  expect recap_lines(tab) == if model.is_practice() { how_it_went } else { [] }
}

// A cause or two, with other steps thrown in.
fn near_a_cause(edit rng: Rng) -> List<Int> {
  (has_short, has_long) = (rng.chance(0.6), rng.chance(0.5))
  var routine = List<Int>()
  for card in cards {
    is_cause = (has_short and short_cause.has(card)) or (has_long and long_cause.has(card))
    if is_cause or rng.chance(0.25) { routine.push(card) }
  }

  routine
}

fn with_what_it_needs(routine: [Int]) -> List<Int> {
  var mended: List<Int> = routine
  for card in reverse cards {
    if mended.has(card) and needed_by(card) is some(needed) and not mended.has(needed) {
      mended.push(needed)
    }
  }

  mended.sorted()
}

// Gives the routine as the answer, and leaves out each spare step, until it counts, she stands
// or it's old news. Returns whether it counted.
fn answer_and_trim(tab: BrowserTab, edit model: Model, edit routine: List<Int>) -> Bool {
  loop {
    tab.click("Give as answer")
    spare = model.check_answer(routine)
    if sits(routine) and spare is none { return true }
    expect_hunt(tab, model, routine, was_refused: true)
    card = spare else return false
    expect detail(tab).contains("({card}).")
    tab.click("Leave it out")
    routine = without(routine, card)
    expect_hunt(tab, model, routine)
    if model.is_old_news(routine) { return false }
  }
}

// Makes one move at random, and returns whether it was an answer that counted.
fn play_move(tab: BrowserTab, edit rng: Rng, edit model: Model, edit routine: List<Int>) -> Bool {
  move = rng.below(10)
  if move < 2 or routine.is_empty() {
    if move == 0 { tab.reload() }
    routine = near_a_cause(edit rng)
    keep_only(tab, routine.reversed())
  } else if move < 4 {
    card = routine[rng.below(routine.size)]
    click_step(tab, card)
    routine = without(routine, card)
  } else if not is_possible(routine) {
    tab.click("Put back what's needed")
    routine = with_what_it_needs(routine)
  } else if not model.can_replay(routine) {
    tab.press("r")
  } else if move < 7 or not model.can_answer(routine) {
    replay(tab)
    model.pay_for(routine)
  } else {
    return answer_and_trim(tab, edit model, edit routine)
  }

  expect_hunt(tab, model, routine)
  false
}

test "two tabs show what a plain model of Friday does, move after move" {
  set_time_limit(120s)
  var rng = random.new(each(0..4)), model = Model {}, answers = 0
  tabs = [open_tab("/?morning=5"), open_tab("/?morning=5")]
  var routines: List<List<Int>> = [[], []]
  for tab in tabs { tab.click("None") }

  // It makes forty moves, and more if a practice round hasn't been solved by then.
  for moves_made in 0..100 {
    if moves_made >= 40 and answers > 1 { break }
    turn = rng.below(2)
    tab = tabs[turn]
    edit routine = routines[turn]
    if not play_move(tab, edit rng, edit model, edit routine) { continue }
    answers += 1
    score = model.score else Score { tries: model.tried.size, steps: routine.size }
    for either in tabs { expect_result(either, model, routine, score) }
    yes = if model.score is none { "Practice" } else { "Erase" }
    for button in ["Start over", yes, "None"] { tab.click(button) }
    model = Model { score }
    routine = []
    expect_hunt(tab, model, routine)
  }

  expect answers > 1
}

// Solves Friday with this cause after a few replays, and returns the model of its second hunt.
fn solve_with(tab: BrowserTab, edit rng: Rng, cause: List<Int>) -> Model {
  var model = Model {}, routine = copy cause
  for _ in 0..5 {
    tried = with_what_it_needs(near_a_cause(edit rng))
    keep_only(tab, tried)
    if not model.can_replay(tried) { continue }
    replay(tab)
    model.pay_for(tried)
  }

  keep_only(tab, routine)
  expect answer_and_trim(tab, edit model, edit routine)
  score = Score { tries: model.tried.size, steps: cause.size }
  Model { score, known_grudge: cause.last(), first_hunt: model.tried }
}

test "two tabs show what the model does of a second hunt, after either grudge" {
  set_time_limit(120s)
  var rng = random.new(each(0..2))
  tabs = [open_tab("/?morning=5"), open_tab("/?morning=5")]
  var model = solve_with(tabs[0], edit rng, each(short_cause, long_cause))
  var routines: List<List<Int>> = [[], []]
  tabs[1].click(offer)
  for tab in tabs { tab.click("None") }
  for _ in 0..200 {
    turn = rng.below(2)
    if play_move(tabs[turn], edit rng, edit model, edit routines[turn]) {
      expect_both_comics(tabs, model, routines[turn])
      return
    }
  }

  panic("the second hunt wasn't won")
}

fn expect_both_comics(tabs: [BrowserTab], model: Model, answer: [Int]) {
  score = model.score else panic("the first hunt was solved")
  (first, search_tries) = if model.known_grudge == socks {
    (short_cause, 29)
  } else {
    (long_cause, 18)
  }

  for tab in tabs {
    expect panels(tab) == first + answer
    expect efforts(tab).filter_map(text => text.cut(' ').0.to_int())
      == [score.tries, 18, model.tried.size, search_tries]
    expect tab.count(css("nav .earned")) == score.tassels() and tab.count(css("nav .rosette")) == 1
    expect tab.count(css("nav .gold")) == Int(model.tried.size < search_tries)
    expect recap_lines(tab) == how_it_went
  }
}
