// The title, and a link to each morning.
import storage
import ../art/tassel { TasselBadge }
import ../library { Number }
import ../progress { progress }
import ../score { Score, Tassel }
import ./help { Help }

pub view Masthead(current: Number?, current_score: Score? = none) {
  var is_helping = false
  live last_stray = storage.slot("llama.last-stray", library.first_stray)
  live is_stray = current is some(number) and library.is_stray(number)

  task remember_stray {
    restart on current

    if @is_stray and current is some(number) { save_last_stray(@last_stray, number) }
  }

  <header>
    <h1>"Why the Llama Sat"</h1>
    <button on.click={@is_helping = true}>"How to play"</button>
    <nav aria-label="Mornings">
      for number in 1..library.first_stray {
        <Day number={number} is_current={current == number} current_score={current_score}/>
      }
      <a href="?morning={@last_stray.value}" aria-current={if @is_stray { "page" }}>
        "Strays"
      </a>
    </nav>
  </header>
  if @is_helping { <Help on.close={@is_helping = false}/> }
}

// This has a name so that the claims in app.stet can allow it.
pub fn save_last_stray(last_stray: storage.slot<Int>, number: Number) { last_stray.set(number) }

view Day(number: Number, is_current: Bool, current_score: Score?) {
  live saved = progress(number)

  // The game may have caught up with a save that this copy hasn't heard of.
  live shown = if is_current { current_score } else { @saved.final_score }
  live earned = @shown?.tassels() else 0

  <a
    href="?morning={number}"
    aria-label="{@saved.story.title}, {@earned.with_noun("tassel", "tassels")}"
    aria-current={if is_current { "page" }}
  >
    {@saved.story.title.first_bytes(3)}
    <span class="tassels">
      for tassel in Tassel.all {
        <TasselBadge width="11" tassel={tassel} is_earned={@shown?.has(tassel) else false}/>
      }
    </span>
  </a>
}
