// The words on the rock. One that's gone leaves a scar of its own size, so the rest never move.
import ./mountainside { Mountainside }

pub view Face(children: view()) {
  <Mountainside><div class="face carved">children()</div></Mountainside>
}

pub view CarvedWord(text: Str, is_gone: Bool = false) {
  <span class="word" class.gone={is_gone} aria-hidden={is_gone}>{text}</span>
}
