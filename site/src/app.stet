import notices { Notices }
import router
import site
import widgets/dialog
import widgets/shortcuts
import widgets/toasts
import ./game { play }
import ./keys
import ./library { Number }
import ./progress
import ./views/hunt { Hunt }
import ./views/masthead { Masthead }
import ./views/result { FirstResult, PracticeResult }

const config = site.Config { base: "./" }

// A morning is only started over after a yes to the question that says what that will do, and
// nothing goes around that to write a save.
claim before progress.save_start_over(_, _, agreed) {
  if agreed is :practice {
    dialog.confirm(
      title: "Start over, for practice?",
      detail: "Your score is kept, and practice earns no tassels. Her grudges stay the same.",
    ) returned true
  } else if agreed is :give_up {
    dialog.confirm(
      title: "Give up the second hunt, and start over?",
      detail: "It will be given up for good. Your score is kept, and practice earns no tassels or rosette.",
    ) returned true
  } else {
    dialog.confirm(
      title: "Start this round over?",
      detail: "This round's tries will be erased, and nothing else. Your score is kept.",
    ) returned true
  }
}

claim never uses Storage.set except [
  progress.save_replay,
  progress.save_answer,
  progress.save_offer,
  progress.save_start_over,
  masthead.save_last_stray,
]

view Page() {
  if library.parse(router.query("morning") else "1") is some(number) {
    <Morning number={number} key={number}/>
  } else {
    <NoSuchMorning/>
  }
}

view Morning(number: Number) {
  live game = play(number)
  var listener = shortcuts.Listener()

  <div
    class="page"
    on.keydown={if @listener.press(event, keys.commands) is some(shortcut) { @game.run(shortcut) }}
  >
    <title>"{@game.story.title} · Why the Llama Sat"</title>
    <Masthead current={number} current_prizes={@game.saved.prizes}/>
    // Left to itself, Stet would show these over the tries and the buttons.
    <Notices class="notices"/>
    <Notices status class="notices"/>
    // Each screen is a view of its own, so a result is drawn afresh and its heading takes the
    // focus.
    match @game.screen {
      :board(round) => <Hunt game={@game} number={number} round={round}/>
      :first_result(round) => <FirstResult game={@game} number={number} round={round}/>
      :practice_result => <PracticeResult game={@game} number={number}/>
    }
    <dialog.ConfirmDialog/>
    <toasts.ToastList class.over-hunt={@game.screen is :board(_)}/>
  </div>
}

view NoSuchMorning() {
  <div class="page">
    <Masthead current={none}/>
    <main class="lost">
      <h2>"There's no such morning."</h2>
      <p>
        "They're numbered from 1 to {library.last_number}. "
        <a href="?morning=1">"Start with Monday."</a>
      </p>
    </main>
  </div>
}
