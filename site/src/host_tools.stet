// The host's ways to undo a mistake.
import editing { Draft }
import icons { Icon }
import router
import widgets/dialog
import ../../src/gathering
import ./passage_field { WordCount, may_discard }

pub view Rewrite(code: Str, passage: Text) {
  var is_open = false

  <button on.click={@is_open = true}><Icon name={icons.pencil}/>"Rewrite the passage"</button>
  if @is_open {
    <RewriteDialog code={code} passage={passage} on.close={@is_open = false}/>
  }
}

view RewriteDialog(code: Str, passage: Text, on.close) {
  var draft = Draft.of(passage)

  fn dismiss() {
    if @draft.text() == passage or await may_discard("Discard your changes?", "Discard them") {
      await on.close()
    }
  }

  <dialog.AlertDialog aria-label="Rewriting" on.close={await dismiss()}>
    <form
      edits={edit @draft}
      key={code}
      on.submit={
        await Server.gathering.rewrite(code, form)
        on.close()
      }
    >
      <div><label>"Passage" <textarea value={edit @draft} autofocus></textarea></label></div>
      <div><WordCount text={@draft.text()}/></div>
      <footer>
        <button type="button" on.click={on.close()}>"Cancel"</button>
        <button class="primary">"Carve it again"</button>
      </footer>
    </form>
  </dialog.AlertDialog>
}

pub view CallOff(code: Str, leg_number: Int?) {
  <button class="ghost small" on.click={await call_off(code, leg_number)}>
    "Call off the game"
  </button>
}

table cost_of_calling_off(leg_number: Int?) -> Str {
  none    => ""
  some(1) => " There will be no expedition."
  _       => " That counts as leaving the expedition, so you can't win it or come back."
}

fn call_off(code: Text, leg_number: Int?) {
  detail =
    "It will be deleted for everyone, along with its passage.{cost_of_calling_off(leg_number)}"
  if await dialog.confirm(
    "Call off this game?",
    detail,
    accept: "Call it off",
    decline: "Keep playing",
    is_destructive: true,
  ) {
    await Server.gathering.call_off(code)
    router.push("/")
  }
}
