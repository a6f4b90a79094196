// The thirty steps, as cards to keep or leave out.
import ../art/picture { Picture }
import ../game { play }
import ../marks
import ../routine { Position, Routine }

pub view Board(game: play) {
  <section class="board" aria-label="The morning's steps">
    <Shortcuts game={game}/>
    <ol class="cards">
      for at in Routine.whole().positions() {
        <li><Card game={game} at={at} on.click={game.toggle(at)}/></li>
      }
    </ol>
  </section>
}

view Shortcuts(game: play) {
  (first, second) = game.routine.halves()
  is_halvable = game.routine.size() >= 2

  <div class="tools" role="group" aria-label="Keep">
    <span aria-hidden="true">"Keep"</span>
    <button class="small" on.click={game.choose(Routine.whole())}>"All"</button>
    <button class="small" on.click={game.choose(Routine.empty())}>"None"</button>
    <button class="small" disabled={not is_halvable} on.click={game.choose(first)}>
      "First half"
    </button>
    <button class="small" disabled={not is_halvable} on.click={game.choose(second)}>
      "Second half"
    </button>
  </div>
}

view Card(game: play, at: Position, ...button) {
  schedule = game.story.morning.schedule
  step = schedule[at]
  is_kept = game.routine.kept[at]
  mark = marks.at(game.notebook, game.routine, game.seen, at)
  <button
    class="plain step {step.kind.name}"
    class.stuck={mark == :stranded}
    class.now={game.scene.now?.position == at}
    aria-label="{at + 1}. {step.label}"
    aria-describedby="mark-{at}"
    aria-pressed={if is_kept { "true" } else { "false" }}
    ...
  >
    <span class="place">{at + 1}</span>
    <svg viewBox="-30 -30 60 60" aria-hidden="true"><Picture step={step} size={60}/></svg>
    <span class="label">{step.label}</span>
    <span class="mark {mark.name}" id="mark-{at}">{marks.text(mark, schedule, at)}</span>
  </button>
}
