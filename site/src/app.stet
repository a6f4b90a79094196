import widgets/dialog
import ./game { play }
import ./views/board { Board }
import ./views/controls { Controls }
import ./views/result { Result }
import ./views/stage { Stage }
import ./views/trials { Logbook }

view Page() {
  live game = play(1)

  <div class="light page">
    <header><h1>"Why the Llama Sat"</h1></header>
    if @game.notebook.answer is some(answer) and @game.final_score is some(score) {
      <Result game={@game} answer={answer} score={score}/>
    } else {
      <main class="hunt">
        <div class="watching"><Stage game={@game}/><Logbook game={@game}/></div>
        <div class="choosing"><Board game={@game}/><Controls game={@game}/></div>
      </main>
    }
    <dialog.ConfirmDialog/>
  </div>
}
