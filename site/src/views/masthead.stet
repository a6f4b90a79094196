// The title, and a link to each morning.
import storage
import ../art/rosette { RosetteBadge }
import ../art/tassel { TasselBadge }
import ../library { Number }
import ../progress { progress }
import ../score { Prizes, Tassel }
import ./help { Help }

pub view Masthead(current: Number?, current_prizes: Prizes = Prizes {}) {
  var is_helping = false
  live last_stray = storage.slot("llama.last-stray", library.first_stray, shows_notice: false)
  live is_stray = current is some(number) and library.is_stray(number)

  task remember_stray {
    restart on current

    if @is_stray and current is some(number) { save_last_stray(@last_stray, number) }
  }

  <header>
    <h1>"Why the Llama Sat"</h1>
    <button on.click={@is_helping = true}>"How to play"</button>
    <nav aria-label="Mornings">
      for number in 1..library.first_stray {
        <Day number={number} is_current={current == number} current_prizes={current_prizes}/>
      }
      // On a stray, the link stands for that one, even if another tab has met a later one.
      <a
        href="?morning={if @is_stray and current is some(number) { number } else { @last_stray.value }}"
        aria-label={if @is_stray { label("Strays", current_prizes) }}
        aria-current={if @is_stray { "page" }}
      >
        "Strays"
        if @is_stray { <Badges prizes={current_prizes}/> }
      </a>
    </nav>
  </header>
  if @is_helping { <Help on.close={@is_helping = false}/> }
}

// This has a name so that the claims in app.stet can allow it.
pub fn save_last_stray(last_stray: storage.slot<Int>, number: Number) { last_stray.set(number) }

view Day(number: Number, is_current: Bool, current_prizes: Prizes) {
  live saved = progress(number)

  // The game may have caught up with a save that this copy hasn't heard of.
  live shown = if is_current { current_prizes } else { @saved.prizes }

  <a
    href="?morning={number}"
    aria-label={label(@saved.story.title, @shown)}
    aria-current={if is_current { "page" }}
  >
    {@saved.story.title.first_bytes(3)}
    <Badges prizes={@shown}/>
  </a>
}

fn label(name: Str, prizes: Prizes) -> Text {
  tassels = (prizes.score?.tassels() else 0).with_noun("tassel", "tassels")
  if prizes.rosette is some(rosette) {
    "{name}, {tassels} and a {rosette.label}"
  } else {
    "{name}, {tassels}"
  }
}

view Badges(prizes: Prizes) {
  <span class="tassels">
    for tassel in Tassel.all {
      <TasselBadge width="11" tassel={tassel} is_earned={prizes.score?.has(tassel) else false}/>
    }
    if prizes.rosette is some(rosette) { <RosetteBadge width="16" rosette={rosette}/> }
  </span>
}
