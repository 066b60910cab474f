// Who has gathered, and the host's controls for choosing a traveler and beginning.
import calls
import icons { Icon }
import router
import widgets/dialog
import ../../share/company { fewest_people }
import ../../src/beginning
import ../../src/game_view { GameView, Person }
import ../../src/invitations
import ./person_row { PersonRow }

pub view Sides(game: GameView) {
  var unwelcome: Person? = none

  <div class="card stack first-on-phone">
    <h2>"Players"</h2>
    <ul class="list" id="players">
      for person in game.players {
        <PersonRow person={person}>
          if game.you.is_host and not person.is_host {
            <button
              class="small"
              aria-label="Make {person.name} the traveler"
              on.click={await Server.beginning.name_traveler(game.code, person.id)}
            >
              "Make traveler"
            </button>
            <SendAway name={person.name} on.ask={@unwelcome = person}/>
          }
        </PersonRow>
      }
    </ul>
    <h2>"Traveler"</h2>
    if game.traveler is some(traveler) {
      <ul class="list" id="traveler">
        <PersonRow person={traveler}>
          if game.you.is_host {
            <SendAway name={traveler.name} on.ask={@unwelcome = traveler}/>
          }
        </PersonRow>
      </ul>
    } else {
      <p class="muted">"Nobody has been named yet."</p>
    }
    if game.you.is_host {
      <Begin game={game}/>
    } else {
      <button
        on.click={
          await Server.invitations.leave(game.code)
          router.push("/")
        }
      >
        "Leave the game"
      </button>
    }
  </div>
  if @unwelcome is some(person) {
    <SendAwayDialog code={game.code} person={person} on.close={@unwelcome = none}/>
  }
}

// Returns what the host has to do before they can begin, if anything.
pub fn still_needed(game: GameView) -> Text? {
  missing = fewest_people - game.players.size - if game.traveler is none { 0 } else { 1 }
  if missing > 0 {
    return "Invite at least {missing.with_noun("more friend", "more friends")}."
  }

  if game.traveler is none { return "Name one friend as the traveler." }
  none
}

view Begin(game: GameView) {
  live sides = beginning.Sides {
    players: game.players.map(it => it.id),
    traveler_id: game.traveler?.id,
  }

  fn begin() {
    // allow(unchecked-edit): the host is watching friends arrive, so the list is meant to change.
    await Server.beginning.begin(game.code, calls.Seen.of(@sides))
  }

  <button class="primary" disabled={still_needed(game) is not none} on.click={await begin()}>
    "Deal the moods and begin"
  </button>
}

view SendAway(name: Str, on.ask) {
  <button class="ghost icon small" aria-label="Send {name} away" on.click={on.ask()}>
    <Icon name={icons.x}/>
  </button>
}

// `dialog.confirm` would withdraw its question if they left, and they could then come back.
view SendAwayDialog(code: Str, person: Person, on.close) {
  <dialog.AlertDialog aria-label="Sending away" on.close={on.close()}>
    <h2>"Send {person.name} away?"</h2>
    <p>"They won't be able to join this game again."</p>
    <footer>
      <button on.click={on.close()}>"Cancel"</button>
      <button
        class="primary"
        on.click={
          await Server.invitations.send_away(code, person.id)
          on.close()
        }
      >
        "Send away"
      </button>
    </footer>
  </dialog.AlertDialog>
}
