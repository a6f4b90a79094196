import ../game { play }

pub view Unsaved(game: play) {
  if game.saved.is_unsaved {
    <p class="unsaved" role="alert">
      "This morning isn't saved. Your latest moves will be lost when you leave it."
    </p>
  }
}
