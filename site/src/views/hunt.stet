// The screen on which a morning is played.
import ../game { play }
import ../library { Number }
import ./board { Board }
import ./controls { Controls }
import ./stage { Stage }
import ./trials { Logbook }

pub view Hunt(game: play, number: Number) {
  <main class="hunt">
    <div class="watching">
      <Stage game={game}/>
      <Logbook game={game}/>
    </div>
    <div class="choosing">
      <p class="gossip">
        <strong>"{game.story.title}. "</strong>
        "{game.story.gossip} "
        if library.is_stray(number) {
          <a href="?morning={library.after(number)}">"Meet another stray"</a>
        }
      </p>
      if game.is_practice {
        <p class="practice">
          <span class="badge primary">"Practice"</span>
          " This round earns no tassels, and your score is kept."
        </p>
      }
      <Board game={game}/>
      <Controls game={game}/>
    </div>
  </main>
}
