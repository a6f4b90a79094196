// The screen on which a morning is played.
import ../art/picture { Picture }
import ../game { play }
import ../library { Number }
import ../save { Round }
import ../temper { Grudge }
import ./board { Board }
import ./controls { Controls }
import ./stage { Stage }
import ./trials { NotebookPanel }

pub view Hunt(game: play, number: Number, round: Round) {
  <main class="hunt">
    <div class="watching">
      <Stage game={game}/>
      <NotebookPanel game={game} round={round}/>
    </div>
    <div class="choosing">
      <p class="gossip">
        <strong>"{game.story.title}. "</strong>
        "{game.story.gossip} "
        if library.is_stray(number) {
          <a href="?morning={library.after(number)}">"Meet another stray"</a>
        }
      </p>
      if round == :practice {
        <div class="practice">
          <p>
            <span class="badge primary">"Practice"</span>
            " This round earns no tassels, and your score is kept."
          </p>
          <button class="small" on.click={game.look_back()}>"First result"</button>
        </div>
      }
      if game.notebook.known_grudge is some(grudge) { <Known game={game} grudge={grudge}/> }
      <Board game={game}/>
      <Controls game={game}/>
    </div>
  </main>
}

// The steps have no numbers, since any card that has the same step will do.
view Known(game: play, grudge: Grudge) {
  <section class="known" aria-label="Second hunt" tabindex="-1" autofocus>
    <p>
      <span class="badge primary">"Second hunt"</span> " Find her other grudge. You know this one:"
    </p>
    <ol>
      for i, step in grudge key i {
        <li>
          <svg viewBox="-30 -30 60 60" aria-hidden="true"><Picture step={step} size={60}/></svg>
          {step.label}
        </li>
      }
    </ol>
    <button class="small" on.click={game.look_back()}>"First result"</button>
  </section>
}
