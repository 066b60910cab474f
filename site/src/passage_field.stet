// Where the host writes, and a preview of how it will look on the rock.
import icons { Icon }
import ../../share/passage { fewest_words, most_words }
import ./face { CarvedWord, Face }
import ./suggestions

pub view PassageField(edit text: Text) {
  live count = passage.words_of(@text).size

  <div>
    <label>
      "Passage" <textarea name="passage" style.min-height="12rem" value={edit @text}></textarea>
    </label>
  </div>
  <div class="row">
    <span id="word-count" class="badge" class.success={fewest_words <= @count <= most_words}>
      {count_note(@count)}
    </span>
    <button type="button" class="ghost small end" on.click={@text = suggestions.suggest()}>
      <Icon name={icons.dices}/>"Suggest one"
    </button>
  </div>
}

fn count_note(count: Int) -> Text {
  words = count.with_noun("word", "words")
  if count < fewest_words { return "{words}, add {fewest_words - count}" }
  if count > most_words { return "{words}, cut {count - most_words}" }
  words
}

pub view Preview(text: Str) {
  <Face>
    if text.is_blank() { <CarvedWord text="Your words here"/> }
    for i, word in passage.words_of(text) key i { <CarvedWord text={word}/> }
  </Face>
}
