import router
import site
import widgets/dialog
import ./game { play }
import ./library { Number }
import ./views/board { Board }
import ./views/controls { Controls }
import ./views/masthead { Masthead }
import ./views/result { Result }
import ./views/stage { Stage }
import ./views/trials { Logbook }

const config = site.Config { base: "./" }

view Page() {
  live chosen = library.parse(router.query("morning") else "1")

  <div class="light page">
    <Masthead current={@chosen}/>
    if @chosen is some(number) {
      <Morning number={number} key={number}/>
    } else {
      <main class="lost">
        <h2>"There's no such morning."</h2>
        <p>
          "They're numbered from 1 to {library.last_number}. "
          <a href="?morning=1">"Start with Monday."</a>
        </p>
      </main>
    }
    <dialog.ConfirmDialog/>
  </div>
}

view Morning(number: Number) {
  live game = play(number)

  <title>"{@game.story.title} · Why the Llama Sat"</title>
  if @game.notebook.answer is some(answer) and @game.final_score is some(score) {
    <Result game={@game} number={number} answer={answer} score={score}/>
  } else {
    <main class="hunt">
      <div class="watching"><Stage game={@game}/><Logbook game={@game}/></div>
      <div class="choosing">
        <p class="gossip">
          <strong>"{@game.story.title}. "</strong>
          "{@game.story.gossip} "
          if library.is_stray(number) {
            <a href="?morning={library.after(number)}">"Meet another stray"</a>
          }
        </p>
        <Board game={@game}/>
        <Controls game={@game}/>
      </div>
    </main>
  }
}
