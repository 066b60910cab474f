// The words on the rock. One that's gone leaves a scar of its own size, so the rest never move.
import ./direction
import ./mountainside { Mountainside }

// `text` is what the children say.
pub view Face(text: Str, children: view()) {
  <Mountainside><div class="face carved" dir={direction.of(text)}>children()</div></Mountainside>
}

pub view CarvedWord(text: Str, is_gone: Bool = false) {
  <span class="word" class.gone={is_gone} aria-hidden={is_gone}>{text}</span>
}

// Its position is in its label, so that a screen reader can tell repeated words apart.
pub view ChoosableWord(text: Str, position: Int, is_gone: Bool, is_chosen: Bool, on.choose) {
  <button
    id="word-{position}"
    class="word plain"
    class.gone={is_gone}
    disabled={is_gone}
    aria-hidden={is_gone}
    aria-pressed={is_chosen}
    aria-label="{text} (word {position + 1})"
    on.click={on.choose()}
  >
    {text}
  </button>
}
