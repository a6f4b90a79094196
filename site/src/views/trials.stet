// Lists of trials, each drawn as a row of thirty cells.
import ../events { events }
import ../game { play }
import ../morning { Morning }
import ../notebook { Notebook, Trial }
import ../routine { Position, Routine }
import ../save { Round }

const cell_pitch = 10
const cells_in_group = 6
const group_gap = 5

// The player's own trials, newest first. Choosing one brings its steps back.
pub view NotebookPanel(game: play, round: Round) {
  shortest = game.notebook.shortest_sit()

  <section class="notebook" aria-labelledby="notebook-title">
    <header>
      <h2 id="notebook-title">"Notebook"</h2>
      if round == :practice {
        <button
          class="small ghost"
          disabled={game.notebook.tries() == 0}
          on.click={game.start_over()}
        >
          "Start over"
        </button>
      }
      <button
        class="small"
        disabled={shortest is none or shortest == game.routine}
        on.click={game.run(:shortest)}
      >
        "Back to the shortest sit"
      </button>
    </header>
    <ol class="trials">
      for i, trial in reverse game.notebook.trials key i {
        <Entry game={game} label="{i + 1}" name="Try {i + 1}" trial={trial}/>
      }
      if round == :second {
        <li class="divide">"The second hunt's tries begin above this line."</li>
      }
      for i, trial in reverse game.notebook.first_hunt key i {
        <Entry game={game} label="{i + 1}" name="First hunt, try {i + 1}" trial={trial}/>
      }
      <Entry
        game={game}
        label="–"
        name="The whole morning"
        trial={Trial { routine: Routine.whole(), does_sit: true }}
      />
    </ol>
    if game.notebook.tries() == 0 {
      <p class="hint">"Each replay is noted here. Looking at one again is free."</p>
    }
  </section>
}

// A finished hunt, from its first try to its last.
pub view Trail(notebook: Notebook) {
  <ol class="trials trail">
    for i, trial in notebook.trials key i {
      <li class="trial"><Row morning={notebook.morning} label="{i + 1}" trial={trial}/></li>
    }
  </ol>
}

view Entry(game: play, label: Str, name: Str, trial: Trial) {
  <li>
    <button
      class="plain trial"
      aria-label="{name}: {ending(trial)} after {trial.routine.size().with_noun("step", "steps")}"
      aria-current={if game.routine == trial.routine { "true" }}
      on.click={game.choose(trial.routine)}
    >
      <Row morning={game.story.morning} label={label} trial={trial}/>
    </button>
  </li>
}

fn ending(trial: Trial) -> Str {
  if trial.does_sit { "sat" } else { "stood" }
}

view Row(morning: Morning, label: Str, trial: Trial) {
  <span class="count">{label}</span>
  <svg
    viewBox="0 0 320 14"
    preserveAspectRatio="none"
    class.sat={trial.does_sit}
    aria-hidden="true"
  >
    <path class="slots" d={slots}/>
    for event in events(morning, trial.routine) {
      x = left_of(event.position)
      <rect x={x} width="8" height="14" rx="2"/>
      if event.reaction == :hummed {
        <path class="hummed" d="M{x + 4} 11l-3-5a1.6 2 0 0 1 3-1.5 1.6 2 0 0 1 3 1.5z"/>
      }
    }
  </svg>
  <span class="ending" class.sat={trial.does_sit}>{ending(trial)}</span>
}

fn left_of(at: Position) -> Int { at * cell_pitch + at / cells_in_group * group_gap }

// A dash for every position, which shows wherever a step is left out.
const slots = Routine.whole().positions().map(at => "M{left_of(at) + 2} 7h4").join("")
