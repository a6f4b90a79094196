// The thirty steps, as cards to keep or leave out.
import ../art/picture { Picture }
import ../game { play }
import ../marks
import ../routine { Position, Routine }

// A drag across the cards, which flips the first and makes the rest match it.
data Sweep { from: Position, before: Routine }

pub view Board(game: play) {
  var sweep: Sweep? = none
  var last_clicked: Position? = none

  // The button can be let go anywhere, and not just over a card.
  task end_sweep {
    run while @sweep is not none

    await Window.wait_for(["pointerup", "pointercancel", "blur"])
    @sweep = none
  }

  // A finger is left free to scroll.
  fn press(at: Position, event: PointerEvent) {
    if event.button == 0 and not event.touch { @sweep = Sweep { from: at, before: game.routine } }
  }

  fn enter(at: Position) {
    Sweep { from, before } = @sweep else return

    // Letting go on the first card is a click, which will flip it.
    game.choose(if at == from { before } else { before.with_run(from, at, not before.kept[from]) })
  }

  fn click(at: Position, event: PointerEvent) {
    from = if event.shift { @last_clicked else at } else { at }
    game.choose(game.routine.with_run(from, at, not game.routine.kept[at]))
    @last_clicked = at
  }

  <section class="board" aria-label="The morning's steps">
    <Tools game={game}/>
    <ol class="cards">
      for at in Routine.whole().positions() {
        <li>
          <Card
            game={game}
            at={at}
            on.pointerdown={press(at, event)}
            on.pointerenter={enter(at)}
            on.click={click(at, event)}
          />
        </li>
      }
    </ol>
  </section>
}

view Tools(game: play) {
  <div class="tools" role="group" aria-label="Keep">
    <span aria-hidden="true">"Keep"</span>
    <button class="small" on.click={game.run(:all)}>"All"</button>
    <button class="small" on.click={game.run(:nothing)}>"None"</button>
    <button class="small" disabled={not game.can_halve} on.click={game.run(:first_half)}>
      "First half"
    </button>
    <button class="small" disabled={not game.can_halve} on.click={game.run(:second_half)}>
      "Second half"
    </button>
    <small>"Drag across cards to flip a run of them."</small>
  </div>
}

view Card(game: play, at: Position, ...button) {
  schedule = game.story.morning.schedule
  step = schedule[at]
  is_kept = game.routine.kept[at]
  mark = marks.at(game.notebook, game.routine, game.seen, at)
  <button
    class="plain step {step.kind.name}"
    class.stuck={mark == :stuck}
    class.now={game.scene.now?.position == at}
    aria-label="{at + 1}. {step.label}"
    aria-describedby="mark-{at}"
    aria-pressed={if is_kept { "true" } else { "false" }}
    ...
  >
    <span class="place">{at + 1}</span>
    <svg viewBox="-30 -30 60 60" aria-hidden="true"><Picture step={step} size={60}/></svg>
    <span class="label">{step.label}</span>
    <span class="mark {mark.name}" id="mark-{at}">{marks.text(mark, schedule, at)}</span>
  </button>
}
