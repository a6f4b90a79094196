// The llama, and what has just happened to her.
import ../art/scene { Yard }
import ../game { play, report_id }
import ../needs

pub view Stage(game: play) {
  <section class="stage {game.report.tone.name}" aria-label="The yard">
    <Yard class="yard" scene={game.scene} aria-label="{game.story.llama}, {game.scene.pose.name}"/>
    <div class="report">
      <div id={report_id} role="status">
        <h2>{game.report.headline}</h2>
        <p>{game.report.detail}</p>
      </div>
      if game.outcome == :impossible { <Mends game={game}/> }
      if game.refusal?.spare is some(at) {
        <div class="mends">
          <button class="small" on.click={game.choose(game.routine.without(at))}>
            "Leave it out"
          </button>
        </div>
      }
    </div>
  </section>
}

view Mends(game: play) {
  schedule = game.story.morning.schedule

  <div class="mends">
    <button class="small" on.click={game.choose(needs.with_suppliers(schedule, game.routine))}>
      "Put back what's needed"
    </button>
    <button class="small" on.click={game.choose(needs.without_stuck(schedule, game.routine))}>
      "Drop what's stuck"
    </button>
  </div>
}
