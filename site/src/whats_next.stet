// Where an expedition stands, and what its viewer can do next. It's shown for a leg that's finished
// or was called off, and on the carving screen when it isn't the viewer's turn to carve.
import locale
import widgets/dialog
import ../../src/deadlines
import ../../src/expedition { NextLeg }
import ../../src/expedition_view { ExpeditionView, Standing }
import ../../src/legs
import ./play_again { PlayAgain }
import ./wording

pub view WhatsNext(code: Text) {
  live answer = Server.expedition_view.show(code)

  expedition = @answer else return

  <div id="whats-next" class="card row" role="status">
    if wording.you_in(expedition).is_gone { <p>"You're no longer in this expedition."</p> }
    match expedition.outlook {
      :in_play(number, some(leg)) => {
        <title>"Leg {number} has begun"</title>
        <p>"Leg {number} has begun."</p>
        <a class="button primary end" href="/games/{leg}">"Go to leg {number}"</a>
      }
      :in_play(number, none) => <p>"Leg {number} is being played."</p>
      :between_legs(next) => <BetweenLegs expedition={expedition} next={next}/>
      :over(winners) => {
        <div><p>"The expedition is over."</p><h2>{name_winners(winners)}</h2></div>
        // The first leg's people are the whole party, so its invitations reach them all.
        <div class="end"><PlayAgain code={code}/></div>
      }
    }
  </div>
}

fn name_winners(winners: [Standing]) -> Text {
  names = winners.map(winner => winner.name)
  match names {
    [] => "Nobody wins it."
    [only] => "{only} wins it!"
    [.., last] => "{names[..names.size - 1].join(", ")} and {last} share the win!"
  }
}

view BetweenLegs(expedition: ExpeditionView, next: NextLeg) {
  live overdue = Server.deadlines.overdue_leg(expedition.code)
  live you = wording.you_in(expedition)
  live is_carver = next.carver_id == @you.id
  live carver = wording.member_name(expedition, next.carver_id)
  live traveler = wording.member_name(expedition, next.traveler_id)

  <p>
    <strong>
      {if @is_carver { "You carve" } else { "{@carver} carves" }}
      " leg {next.number} for {if next.traveler_id == @you.id { "you" } else { @traveler }}"
    </strong>
    ", by {locale.date_time(next.deadline)}. "
    if @overdue == next { "That time is up, so " } else { "After that, " }
    "the others may go on without {if @is_carver { "you" } else { @carver }}."
  </p>
  if not @you.is_gone {
    <div class="row end">
      <button class="ghost" on.click={await leave(expedition.code)}>"Leave the expedition"</button>
      if @is_carver {
        <title>"Your turn to carve"</title>
        <a class="button primary" href="/expeditions/{expedition.code}/carve">
          "Carve leg {next.number}"
        </a>
      } else if @overdue == next {
        <button on.click={await go_on_without(expedition.code, next, @carver)}>
          "Go on without {@carver}"
        </button>
      }
    </div>
  }
}

fn leave(code: Text) {
  if await dialog.confirm(
    "Leave this expedition?",
    "You'll keep your points, but you can't win or come back.",
    accept: "Leave it",
    decline: "Stay",
    is_destructive: true,
  ) {
    await Server.legs.leave(code)
  }
}

fn go_on_without(code: Text, next: NextLeg, carver: Text) {
  if await dialog.confirm(
    "Go on without {carver}?",
    "They'll keep their points, but they can't win or come back.",
    accept: "Go on",
    decline: "Keep waiting",
    is_destructive: true,
  ) {
    await Server.legs.go_on_without(code, next.number, next.carver_id)
  }
}
