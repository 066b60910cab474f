// A game while friends gather.
import browser
import icons { Icon }
import widgets/toasts
import ../../share/kind { Kind }
import ../../share/passage { saved_words_of }
import ../../src/game_view { GameView, Person }
import ../../src/invitations
import ./kind_note { KindNote }
import ./passage_field { Preview }
import ./person_row { PersonRow }
import ./mountainside { Mountainside }
import ./sides { Sides }
import ./host_tools { Rewrite }

// Only the host is sent the passage.
pub view Lobby(game: GameView, passage: Text?) {
  <div class="with-aside">
    <div class="stack">
      if passage is some(text) {
        <Preview words={saved_words_of(text)}/>
        <div class="row">
          <Rewrite code={game.code} passage={text}/>
          <p class="muted">"Only you can see it until the game begins."</p>
        </div>
      } else {
        <Mist/>
      }
    </div>
    <aside class="stack">
      <Invitation code={game.code} kind={if game.leg is none { :single } else { :expedition }}/>
      <Sides game={game}/>
    </aside>
  </div>
}

view Mist() {
  <Mountainside>
    <div class="mist">
      <Icon name={icons.cloud_fog}/>
      <p>"The passage is hidden in mist until the game begins."</p>
    </div>
  </Mountainside>
}

view Invitation(code: Str, kind: Kind) {
  <div class="card stack first-on-phone">
    <h2>"Invite friends"</h2>
    <KindNote kind={kind}/>
    <div class="row">
      <strong class="code" aria-label="Game code">"{code[..4]} {code[4..]}"</strong>
      <button class="small end" on.click={await copy_link(code)}>
        <Icon name={icons.link}/>"Copy link"
      </button>
    </div>
  </div>
}

fn copy_link(code: Text) {
  if await Clipboard.write("{browser.window.origin}/join/{code}") {
    toasts.show("The link has been copied.", kind: :success)
  } else {
    toasts.show("The link couldn't be copied. Tell your friends the code instead.", kind: :warning)
  }
}
