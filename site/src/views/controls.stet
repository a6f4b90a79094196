// The buttons that can cost a try. Each says beforehand what it will cost.
import icons { Icon }
import ../game { play }
import ./unsaved { Unsaved }

pub view Controls(game: play) {
  <div class="controls">
    <Unsaved game={game}/>
    <p class="tries">
      <span>{game.notebook.tries().with_noun("try", "tries")}</span>
      <small>"The search took {game.saved.tries_to_beat}"</small>
    </p>
    <ReplayButton game={game}/>
    <AnswerButton game={game}/>
  </div>
}

view ReplayButton(game: play) {
  <button
    class="primary big"
    aria-label={if game.is_replaying { "Skip to the end" } else { "Replay" }}
    aria-describedby="replay-cost"
    disabled={not game.can_replay}
    on.click={game.run(:replay)}
  >
    if game.is_replaying {
      <Icon name={icons.fast_forward}/>
      <span>"Skip to the end"</span>
    } else {
      <Icon name={icons.play}/>
      <span>
        "Replay"
        if game.can_replay {
          <small id="replay-cost">
            if game.replay_cost == 0 { "free" } else { "1 try" }
          </small>
        }
      </span>
    }
  </button>
}

view AnswerButton(game: play) {
  cost = game.answer_cost

  <button
    class="big"
    aria-label="Give as answer"
    aria-describedby="answer-cost"
    disabled={not game.can_answer}
    on.click={game.answer()}
  >
    <Icon name={icons.lightbulb}/>
    <span>
      "Give as answer"
      if game.can_answer {
        <small id="answer-cost">
          if cost == 0 { "free" } else { "up to {cost.with_noun("try", "tries")} to check" }
        </small>
      }
    </span>
  </button>
}
