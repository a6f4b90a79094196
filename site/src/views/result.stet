// The end of a morning: the comic, and how it compares with the automatic search.
import browser
import widgets/toasts
import ../art/rosette { RosetteBadge }
import ../art/tassel { TasselBadge }
import ../comic
import ../game { play }
import ../library { Number }
import ../notebook { Notebook }
import ../recap
import ../save { Round }
import ../score { Effort, Score, Tassel }
import ../story { Story }
import ./strip { Strip }
import ./trials { Trail }
import ./unsaved { Unsaved }

// The scored hunt, and the second if it's won. `round` is the one that's being played.
pub view FirstResult(game: play, number: Number, round: Round) {
  counted = game.saved.counted_score else return

  <main class="result">
    <Unsaved game={game}/>
    <header>
      <Heading game={game}>
        "Thirty steps came down to {counted.player.steps}. " {counted.headline()}
      </Heading>
      <Actions story={game.story} number={number} counted={counted}>
        if round == :practice {
          <button class="ghost" on.click={game.resume()}>"Back to practice"</button>
        } else {
          <button class="ghost" on.click={game.start_over()}>"Start over"</button>
        }
      </Actions>
    </header>
    <Offer game={game} is_begun={round == :second}/>
    <Comic story={game.story} notebook={game.saved.scored_notebook}/>
    <Recap game={game}/>
    <div class="scores">
      <Award score={counted}><h3>{counted.headline()}</h3></Award>
      <Side name="You" effort={counted.player}><Trail notebook={game.saved.scored_notebook}/></Side>
      <FirstSearch game={game} effort={counted.search}/>
    </div>
    <OtherGrudge game={game}/>
  </main>
}

// A solved practice round, beside the score that counts.
pub view PracticeResult(game: play, number: Number) {
  counted = game.saved.counted_score else return
  practiced = score.score(game.saved.notebook, game.saved.first_search) else return

  <main class="result">
    <Unsaved game={game}/>
    <header>
      <Heading game={game}>
        <span class="badge primary">"Practice"</span> " "
        "Thirty steps came down to {practiced.player.steps}. "
        "This round earns no tassels."
      </Heading>
      <Actions story={game.story} number={number} counted={counted}>
        <button class="ghost" on.click={game.start_over()}>"Start over"</button>
        <button on.click={game.look_back()}>"First result"</button>
      </Actions>
    </header>
    <Comic story={game.story} notebook={game.saved.notebook}/>
    <Recap game={game}/>
    <div class="scores">
      <Award score={counted}>
        <h3>"The score that counts"</h3>
        <p class="counted">
          "{summary(counted.player)}, for {counted.tassels().with_noun("tassel", "tassels")}"
        </p>
      </Award>
      <Side name="You, in practice" effort={practiced.player}>
        <Trail notebook={game.saved.notebook}/>
      </Side>
      <FirstSearch game={game} effort={practiced.search}/>
    </div>
  </main>
}

// It takes the focus, unless the second hunt was just won, when that comic's heading does.
view Heading(game: play, children: view()) {
  <hgroup>
    <h2 tabindex="-1" autofocus={not game.has_just_won}>"Why {game.story.llama} sat"</h2>
    <p>children()</p>
  </hgroup>
}

// A result's own buttons, and then those that every result has.
view Actions(story: Story, number: Number, counted: Score, children: view()) {
  // The challenge gives the score and the link, and nothing of the answer.
  action copy_challenge() {
    skip if running

    (address, _) = document.url.cut('#').0.cut('?')
    challenge = "I took {counted.player.tries} tries to learn why {story.llama} the llama sat. "
      + "The automatic search took {counted.search.tries}. Your turn: {address}?morning={number}"
    if await Clipboard.write(challenge) {
      toasts.show("Copied, with no spoilers.", kind: :success)
    } else {
      toasts.show("This browser wouldn't copy it. Send the page's address instead.", kind: :error)
    }
  }

  <div class="actions">
    children()
    <button class="wide-only" on.click={Window.print()}>"Print"</button>
    <button on.click={copy_challenge()}>"Copy a challenge"</button>
    <a class="button primary" href="?morning={library.after(number)}">"Next llama"</a>
  </div>
}

view Comic(story: Story, notebook: Notebook) {
  answer = notebook.answer else return

  <Strip comic={comic.tell(story, answer)} llama={story.llama}/>
}

// Any line, or the lack of one, can tell of her other grudge, so an open second hunt gets none.
view Recap(game: play) {
  morning = game.story.morning

  <section class="recap" aria-labelledby="recap-title">
    <h3 id="recap-title">"How the morning went"</h3>
    if game.saved.is_second_open {
      <p>
        "This could give her other grudge away, so it's hidden until the second hunt is won or "
        "given up."
      </p>
    } else {
      <ul>
        for line in recap.lines(morning) { <li>{line.text(morning.schedule)}</li> }
      </ul>
    }
  </section>
}

// The second hunt's comic and prize, once it's won.
view OtherGrudge(game: play) {
  score = game.saved.second_score else return
  notebook = game.saved.second_notebook else return
  search = game.saved.second_search else return

  <section class="other" aria-labelledby="other-title">
    <hgroup>
      <h2 id="other-title" tabindex="-1" autofocus={game.has_just_won}>"Her other grudge"</h2>
      <p>"Thirty steps came down to {score.player.steps}. {score.headline()}"</p>
    </hgroup>
    <Comic story={game.story} notebook={notebook}/>
    <div class="scores">
      <section class="award">
        <h3>"You earned a {score.rosette().label}."</h3>
        <RosetteBadge class="prize" rosette={score.rosette()}/>
        <p>
          "It's gold for fewer tries than the search, which knew her first grudge too, and had none "
          "of your tries."
        </p>
      </section>
      <Side name="You" effort={score.player}><Trail notebook={notebook}/></Side>
      <Side name="The search" effort={score.search}><Trail notebook={search}/></Side>
    </div>
  </section>
}

view Offer(game: play, is_begun: Bool) {
  <section class="offer" aria-label="Her other grudge">
    if game.saved.is_second_open {
      <p>
        if is_begun {
          "Your second hunt is under way, with {game.notebook.tries().with_noun("try", "tries")} so far."
        } else {
          "Something else makes her sit too. Find it, and earn a rosette."
        }
      </p>
      <button class="primary" on.click={game.take_offer()}>"Find her other grudge"</button>
    } else if game.saved.second_score is some(won) {
      <p>"You found both of her grudges, and earned a {won.rosette().label}."</p>
    } else if game.saved.second_search is not none {
      <p>"You gave up the second hunt."</p>
    } else {
      <p>"There's no other grudge to find."</p>
    }
  </section>
}

// The tassels, under whatever heading it's given.
view Award(score: Score, children: view()) {
  <section class="award">
    children()
    <ul>
      for tassel in Tassel.all {
        is_earned = score.has(tassel)
        <li class.missed={not is_earned}>
          <TasselBadge class="badge-art" tassel={tassel} is_earned={is_earned}/>
          <span class="sr-only">
            if is_earned { "Earned: " } else { "Missed: " }
          </span>
          {tassel.label}
        </li>
      }
    </ul>
    <p>
      "The search drops half of the steps, then quarters, and so on, and keeps each cut after "
      "which she still sits. It pays for tries as you do. Programmers call this delta debugging."
    </p>
  </section>
}

view FirstSearch(game: play, effort: Effort) {
  <Side name="The search" effort={effort}>
    if game.saved.is_second_open {
      <small class="withheld">
        "Its rows could give her other grudge away, so they're hidden until the second hunt is "
        "won or given up."
      </small>
    } else {
      <Trail notebook={game.saved.first_search}/>
    }
  </Side>
}

view Side(name: Str, effort: Effort, children: view()) {
  <section class="effort">
    <h3>{name}</h3>
    <p>{summary(effort)}</p>
    children()
  </section>
}

fn summary(effort: Effort) -> Text {
  "{effort.tries.with_noun("try", "tries")}, to get down to {effort.steps.with_noun("step", "steps")}"
}
