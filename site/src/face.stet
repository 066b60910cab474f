// The words on the rock. One that's gone leaves a scar of its own size, so the rest never move.
import page { Rect }
import ../../src/game_view { ShownWord }
import ./direction
import ./mountainside { Mountainside }

// `word` draws the word at each position.
pub view Face(words: List<Text>, word: view(Int)) {
  <Mountainside>
    <div class="face carved"><InReadingOrder words={words} word={word}/></div>
  </Mountainside>
}

pub view PlainFace(words: List<Text>) {
  <Face words={words}>
    view word(position) { <CarvedWord text={words[position]}/> }
  </Face>
}

// For a few words that are only read, and never chosen or worn away. They go in a single box, so
// they're spaced and ordered as an ordinary line of text is, in any mix of scripts.
pub view PhraseFace(text: Text) {
  <PlainFace words={[text]}/>
}

// The rock as it was after `step` words had gone, or else as it is now.
pub view WornFace(words: List<ShownWord>, step: Int = Int.max_value()) {
  <Face words={words.map(word => word.text)}>
    view word(position) {
      <CarvedWord
        text={words[position].text}
        is_gone={words[position].gone_at is some(at) and at <= step}
      />
    }
  </Face>
}

// `on.choose` is given the position of the word that was pressed.
pub view ChoosableFace(words: List<ShownWord>, chosen: Int?, on.choose: Int) {
  <Face words={words.map(word => word.text)}>
    view word(position) {
      <ChoosableWord
        text={words[position].text}
        position={position}
        is_gone={words[position].gone_at is not none}
        is_chosen={chosen == position}
        on.choose={on.choose(position)}
      />
    }
  </Face>
}

// Where one of a ChoosableFace's words is in the window now.
pub fn box_of_word(position: Int) -> Rect? { page.rect("#word-{position}") }

// Each word is a box, and a browser doesn't look inside boxes to put them in order. So it's told
// which way each run of them is read.
pub view InReadingOrder(words: List<Text>, word: view(Int)) {
  <div class="lines" dir={direction.of(words.join(" "))}>
    for run in direction.runs(words) {
      if run.start > 0 { " " }
      <span dir={run.direction}>
        for position in run.start..run.end {
          if position > run.start { " " }
          word(position)
        }
      </span>
    }
  </div>
}

pub view CarvedWord(text: Str, is_gone: Bool = false) {
  <span class="word" class.gone={is_gone} aria-hidden={is_gone}>{text}</span>
}

// Its position is in its label, so that a screen reader can tell repeated words apart.
view ChoosableWord(text: Str, position: Int, is_gone: Bool, is_chosen: Bool, on.choose) {
  <button
    id="word-{position}"
    class="word plain"
    class.gone={is_gone}
    disabled={is_gone}
    aria-hidden={is_gone}
    aria-pressed={is_chosen}
    aria-label="{text} (word {position + 1})"
    on.click={on.choose()}
  >
    {text}
  </button>
}
