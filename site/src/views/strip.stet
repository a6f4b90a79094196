import ../art/scene { Yard }
import ../comic { Comic }

pub view Strip(comic: Comic, llama: Str) {
  <ol class="strip" aria-label="Comic strip">
    for panel in comic.panels {
      <li class="panel" class.slight={panel.is_slight}>
        <p class="caption">"{panel.position + 1}. {panel.step.label}"</p>
        <p class="thought">{panel.thought}</p>
        <Yard
          class="yard"
          scene={panel.scene}
          is_close
          aria-label="{llama} looks {panel.scene.mood.name}"
        />
      </li>
    }
    <li class="panel ending">
      <p class="caption">"And so she sat."</p>
      <p class="moral">{comic.moral}</p>
      <Yard
        class="yard"
        scene={comic.ending}
        is_close
        aria-label="{llama} sits, with her nose in the air"
      />
    </li>
  </ol>
}
