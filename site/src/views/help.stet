import widgets/dialog
import widgets/shortcuts
import ../art/picture { Picture }
import ../keys
import ../step { Step }

pub view Help(on.close) {
  <dialog.Dialog class="help" aria-labelledby="help-title" on.close={on.close()}>
    <h2 id="help-title" tabindex="-1" autofocus>"How to play"</h2>
    <p>
      "A few of this morning's steps offended the llama. Leave steps out and replay the rest, until "
      "only the cause is left. Every replay has a fresh llama, and keeps the original order."
    </p>
    <ul>
      <Rule step={:watch} title="Order matters.">
        "A grudge is two or three steps in a certain order. Others can come in between."
      </Rule>
      <Rule step={:saddle} title="Some steps need earlier ones.">
        "There's no saddle without a blanket. An impossible routine is explained, and costs nothing."
      </Rule>
      <Rule step={:apple} title="A treat cancels an unfinished grudge.">
        "She hums when it does, unless another is already complete. Once a grudge is complete, no "
        "treat will help."
      </Rule>
      <Rule step={:goat} title="The goat takes the next treat.">
        "He offends nobody, but that treat won't soothe her."
      </Rule>
      <Rule step={:map} title="An answer has nothing to spare.">
        "She has to sit, and to stand without any one step that no other needs. Checking takes a "
        "try for each of those replays that isn't in your notebook yet."
      </Rule>
    </ul>
    <p>"An automatic search has solved the same morning. Can you do it in fewer tries?"</p>
    <p>
      "Your first accepted answer is the morning's score, with every try until then. After that, "
      "Start over begins a practice round, which keeps your score and earns no tassels. "
      "First result shows the scored one again, for free."
    </p>
    <p>
      "If there's another grudge to find, your result offers a second hunt. Whatever completes the "
      "grudge you know is then old news, which costs no try and can't be the answer. A win earns a "
      "rosette, which is gold if you beat the search. Start over gives up a hunt that isn't won."
    </p>
    <details class="keys">
      <summary>"Keyboard shortcuts"</summary>
      <shortcuts.Sheet commands={keys.commands}/>
    </details>
    <button class="primary" on.click={on.close()}>"Back to the llama"</button>
  </dialog.Dialog>
}

view Rule(step: Step, title: Str, children: view()) {
  <li>
    <svg viewBox="-22 -22 44 44" aria-hidden="true"><Picture step={step} size={44}/></svg>
    <span><strong>"{title} "</strong> children()</span>
  </li>
}
