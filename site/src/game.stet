// One tab's play of a morning. What the tabs share is in progress.stet.
import widgets/toasts
import ./events { already_seen }
import ./keys { Shortcut }
import ./library { Number }
import ./playback { playback }
import ./progress { progress }
import ./report { Refusal }
import ./routine { Routine }
import ./save { Consent, Round }
import ./screen { Screen }
import ./staging
import ./start_over { ask }

// The element that has the report's words.
pub const report_id = "report"

pub helper play(number: Number) {
  pub live saved = progress(number, on.outside_change: catch_up())
  pub live story = @saved.story
  live replay = playback(@story.morning, on.finish: show_report())

  pub var routine: Routine = @saved.notebook.shortest_sit() else Routine.whole()
  pub var refusal: Refusal? = none  // Why the chosen routine was turned down as an answer.
  var was_turned_away = false  // Whether the last move came too late for a change in another tab.
  pub var has_just_won = false  // Whether this tab gave the answer that won the second hunt.

  // A look back names the round that it left, so that it ends if another tab moves on from that.
  var left_round: Round? = none

  pub live screen =
    Screen.of(@saved.round, @notebook.answer is not none, @left_round == @saved.round)

  pub live is_replaying = @replay.showing is not none

  // Views draw the board from this, since the saved one already has a replay's ending.
  pub live notebook = @replay.showing?.before else @saved.notebook
  pub live outcome = @notebook.known_outcome(@routine)
  pub live replay_cost = @notebook.cost_to_replay(@routine)
  pub live answer_cost = @notebook.cost_to_submit(@routine)
  pub live can_halve = @routine.size() >= 2

  pub live can_replay =
    @routine != Routine.empty() and @outcome != :impossible and @notebook.may_watch(@routine)

  pub live can_answer = @can_replay
    and @outcome != :stands
    and not @notebook.is_old_news(@routine)
    and not @is_replaying

  pub live seen = @replay.showing?.seen else already_seen(@notebook, @routine)

  pub live scene = if @is_replaying {
    staging.mid_replay(@story, @seen)
  } else {
    staging.at_rest(@story, @routine, @outcome)
  }

  pub live report = if @is_replaying {
    report.of_replay(@story)
  } else if @refusal is some(refusal) {
    report.of_refusal(@story, @notebook, @routine, refusal)
  } else {
    report.of_routine(@story, @notebook, @routine)
  }

  // spoilers.stet proves this of the plain functions. Here it's checked of the page's own state,
  // after every event of every page test.
  tested claim if @routine != Routine.whole()
      and @saved.notebook.first_hunt.all(trial => trial.routine != @routine)
      and @saved.notebook.trials.all(trial => trial.routine != @routine) {
    (@saved.notebook.is_old_news(@routine)
        or (@scene.pose == :standing and @report.tone is :neutral | :refused))
      and @seen.is_empty()
      and @refusal is none
      and not @is_replaying
  }

  pub fn choose(routine: Routine) {
    @replay.drop()
    @routine = routine
    @refusal = none
  }

  fn catch_up() {
    if @is_replaying { @replay.finish() }
    @refusal = none
  }

  // The buttons and the keys both come here.
  pub fn run(shortcut: Shortcut) {
    if @screen is not :board(_) { return }
    (first, second) = @routine.halves()
    match shortcut {
      :replay => if @is_replaying { @replay.finish() } else { pay_and_replay() }
      :all => choose(Routine.whole())
      :nothing => choose(Routine.empty())
      :first_half => if @can_halve { choose(first) }
      :second_half => if @can_halve { choose(second) }
      :shortest => if @notebook.shortest_sit() is some(shortest) { choose(shortest) }
    }
  }

  fn pay_and_replay() {
    if not @can_replay { return }
    @refusal = none
    before = @saved.notebook
    @was_turned_away = not @saved.replay(@routine, @replay_cost)
    if @was_turned_away { return }
    if Window.matches_media("(prefers-reduced-motion: reduce)") {
      show_report()
    } else {
      @replay.start(@routine, before)
    }
  }

  pub fn answer() {
    if not @can_answer { return }
    @refusal = none
    checked = @saved.submit(@routine, @answer_cost)
    @was_turned_away = checked is none
    receipt = checked else return
    @has_just_won = @saved.round == :second and receipt.verdict == :accepted
    @refusal = match receipt.verdict {
      :spare(at) => Refusal { spare: at, cost: receipt.cost }
      :stands => Refusal { spare: none, cost: receipt.cost }
      :accepted | :impossible | :old_news => none
    }

    if @refusal is not none { show_report() }
  }

  pub fn take_offer() {
    was_begun = @saved.round == :second
    @was_turned_away = not @saved.take_offer()
    if @was_turned_away { return }
    resume()
    choose(if was_begun { @routine } else { Routine.whole() })
  }

  pub fn look_back() {
    @replay.drop()
    @has_just_won = false
    @left_round = @saved.round
  }

  pub fn resume() { @left_round = none }

  pub action start_over() {
    skip if running

    // The round is noted before the question, since another tab could replace it meanwhile.
    asked: Consent = if @saved.round == :practice {
      :erase(@saved.notebook)
    } else if @saved.is_second_open {
      :give_up
    } else {
      :practice
    }

    if not await ask(asked) { return }
    @was_turned_away = not @saved.start_over(asked)
    if @was_turned_away { return }
    resume()
    choose(Routine.whole())
  }

  // Only a toast that has a button can be taken back, by stopping the task that waits for it.
  task say_turned_away {
    run while @was_turned_away

    words = "This morning was changed in another tab, so that move wasn't made. No try was spent."
    _ = await toasts.show_with_button(words, "OK", kind: :warning, duration: 0s)
    @was_turned_away = false
  }

  fn show_report() { Window.scroll_into_view(report_id) }
}
