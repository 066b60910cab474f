// Where the host writes, and a preview of how it will look on the rock.
import icons { Icon }
import widgets/dialog
import ../../share/passage { fewest_words, most_words }
import ./face { PlainFace }
import ./suggestions

pub view PassageField(edit text: Text) {
  var last_suggestion = ""

  fn suggest() {
    has_own_words = not @text.is_blank() and @text != @last_suggestion
    if has_own_words and not await may_discard("Replace what you've written?", "Replace it") {
      return
    }

    @last_suggestion = suggestions.suggest()
    @text = @last_suggestion
  }

  <div>
    <label>
      "Passage" <textarea name="passage" style.min-height="12rem" value={edit @text}></textarea>
    </label>
  </div>
  <div class="row">
    <WordCount text={@text}/>
    <button type="button" class="ghost small end" on.click={await suggest()}>
      <Icon name={icons.dices}/>"Suggest one"
    </button>
  </div>
}

// Words that the page takes out of a field can't be brought back by Undo.
pub fn may_discard(question: Text, accept: Text) -> Bool {
  await dialog.confirm(question, accept: accept, decline: "Keep writing", is_destructive: true)
}

pub view WordCount(text: Str) {
  live count = passage.words_of(text).size

  <span id="word-count" class="badge" class.success={fewest_words <= @count <= most_words}>
    {count_note(@count)}
  </span>
}

fn count_note(count: Int) -> Text {
  words = count.with_noun("word", "words")
  if count < fewest_words { return "{words}, add {fewest_words - count}" }
  if count > most_words { return "{words}, cut {count - most_words}" }
  words
}

pub view Preview(words: List<Text>) {
  <PlainFace words={if words.is_empty() { ["Your words here"] } else { words }}/>
}
