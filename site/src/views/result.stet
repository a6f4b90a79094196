// The end of a morning: the comic, and how it compares with the automatic search.
import ../comic
import ../game { play }
import ../routine { Routine }
import ./strip { Strip }

pub view Result(game: play, answer: Routine) {
  <main class="result">
    <h2 tabindex="-1" autofocus>"Why {game.story.llama} sat"</h2>
    <Strip comic={comic.tell(game.story, answer)} llama={game.story.llama}/>
  </main>
}
