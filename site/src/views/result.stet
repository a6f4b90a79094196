// The end of a morning: the comic, and how it compares with the automatic search.
import browser
import widgets/toasts
import ../art/rosette { RosetteBadge }
import ../art/tassel { TasselBadge }
import ../comic
import ../game { play }
import ../library { Number }
import ../recap
import ../routine { Routine }
import ../score { Effort, Score, Tassel }
import ./strip { Strip }
import ./trials { Trail }
import ./unsaved { Unsaved }

// `round` measures the hunt that's just ended, and `score` is what counts. They differ in practice.
pub view Result(game: play, number: Number, answer: Routine, round: Score, score: Score) {
  // The challenge gives the score and the link, and nothing of the answer.
  action copy_challenge() {
    skip if running

    (address, _) = document.url.cut('#').0.cut('?')
    challenge = "I took {score.player.tries} tries to learn why {game.story.llama} the llama sat. "
      + "The automatic search took {score.search.tries}. Your turn: {address}?morning={number}"
    if await Clipboard.write(challenge) {
      toasts.show("Copied, with no spoilers.", kind: :success)
    } else {
      toasts.show("This browser wouldn't copy it. Send the page's address instead.", kind: :error)
    }
  }

  <main class="result">
    <Unsaved game={game}/>
    <header>
      <hgroup>
        <h2 tabindex="-1" autofocus={not game.has_just_won}>"Why {game.story.llama} sat"</h2>
        <p>
          if game.shows_practice { <span class="badge primary">"Practice"</span> " " }
          "Thirty steps came down to {round.player.steps}. "
          if game.shows_practice { "This round earns no tassels." } else { {score.headline()} }
        </p>
      </hgroup>
      <div class="actions">
        if game.has_left_practice {
          <button class="ghost" on.click={game.resume()}>"Back to practice"</button>
        } else {
          <button class="ghost" on.click={game.start_over()}>"Start over"</button>
        }
        if game.shows_practice {
          <button on.click={game.look_back()}>"First result"</button>
        }
        <button class="wide-only" on.click={Window.print()}>"Print"</button>
        <button on.click={copy_challenge()}>"Copy a challenge"</button>
        <a class="button primary" href="?morning={library.after(number)}">"Next llama"</a>
      </div>
    </header>
    if not game.shows_practice { <Offer game={game}/> }
    <Strip comic={comic.tell(game.story, answer)} llama={game.story.llama}/>
    <Recap game={game}/>
    <div class="scores">
      <Award score={score} is_practice={game.shows_practice}/>
      <Side
        name={if game.shows_practice { "You, in practice" } else { "You" }}
        effort={round.player}
      >
        <Trail notebook={game.told}/>
      </Side>
      <Side name="The search" effort={round.search}>
        if game.is_second_open {
          <small class="withheld">
            "Its rows could give her other grudge away, so they're hidden until the second hunt is "
            "won or given up."
          </small>
        } else {
          <Trail notebook={game.rival}/>
        }
      </Side>
    </div>
    if not game.shows_practice { <OtherGrudge game={game}/> }
  </main>
}

// Any line, or the lack of one, can tell of her other grudge, so an open second hunt gets none.
view Recap(game: play) {
  morning = game.story.morning

  <section class="recap" aria-labelledby="recap-title">
    <h3 id="recap-title">"How the morning went"</h3>
    if game.is_second_open {
      <p>
        "This could give her other grudge away, so it's hidden until the second hunt is won or "
        "given up."
      </p>
    } else {
      <ul>
        for line in recap.lines(morning) { <li>{line.text(morning.schedule)}</li> }
      </ul>
    }
  </section>
}

// The second hunt's comic and prize, once it's won.
view OtherGrudge(game: play) {
  score = game.second_score else return
  notebook = game.second_notebook else return
  answer = notebook.answer else return
  rival = game.second_rival else return

  <section class="other" aria-labelledby="other-title">
    <hgroup>
      <h2 id="other-title" tabindex="-1" autofocus={game.has_just_won}>"Her other grudge"</h2>
      <p>"Thirty steps came down to {score.player.steps}. {score.headline()}"</p>
    </hgroup>
    <Strip comic={comic.tell(game.story, answer)} llama={game.story.llama}/>
    <div class="scores">
      <section class="award">
        <h3>"You earned a {score.rosette().label}."</h3>
        <RosetteBadge class="prize" rosette={score.rosette()}/>
        <p>
          "It's gold for fewer tries than the search, which knew her first grudge too, and had none "
          "of your tries."
        </p>
      </section>
      <Side name="You" effort={score.player}><Trail notebook={notebook}/></Side>
      <Side name="The search" effort={score.search}><Trail notebook={rival}/></Side>
    </div>
  </section>
}

view Offer(game: play) {
  <section class="offer" aria-label="Her other grudge">
    if game.is_second_open {
      <p>
        if game.is_second {
          "Your second hunt is under way, with {game.notebook.tries().with_noun("try", "tries")} so far."
        } else {
          "Something else makes her sit too. Find it, and earn a rosette."
        }
      </p>
      <button class="primary" on.click={game.take_offer()}>"Find her other grudge"</button>
    } else if game.second_score is some(won) {
      <p>"You found both of her grudges, and earned a {won.rosette().label}."</p>
    } else if game.second_rival is not none {
      <p>"You gave up the second hunt."</p>
    } else {
      <p>"There's no other grudge to find."</p>
    }
  </section>
}

view Award(score: Score, is_practice: Bool) {
  <section class="award">
    if is_practice {
      <h3>"The score that counts"</h3>
      <p class="counted">
        "{summary(score.player)}, for {score.tassels().with_noun("tassel", "tassels")}"
      </p>
    } else {
      <h3>{score.headline()}</h3>
    }
    <ul>
      for tassel in Tassel.all {
        is_earned = score.has(tassel)
        <li class.missed={not is_earned}>
          <TasselBadge class="badge-art" tassel={tassel} is_earned={is_earned}/>
          <span class="sr-only">
            if is_earned { "Earned: " } else { "Missed: " }
          </span>
          {tassel.label}
        </li>
      }
    </ul>
    <p>
      "The search drops half of the steps, then quarters, and so on, and keeps each cut after "
      "which she still sits. It pays for tries as you do. Programmers call this delta debugging."
    </p>
  </section>
}

view Side(name: Str, effort: Effort, children: view()) {
  <section class="effort">
    <h3>{name}</h3>
    <p>{summary(effort)}</p>
    children()
  </section>
}

fn summary(effort: Effort) -> Text {
  "{effort.tries.with_noun("try", "tries")}, to get down to {effort.steps.with_noun("step", "steps")}"
}
