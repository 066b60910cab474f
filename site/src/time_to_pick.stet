// How long the traveler has to pick, and the players' way out if they don't.
import locale
import widgets/dialog
import ../../share/pace { Pace }
import ../../src/deadlines
import ../../src/game_view { GameView }
import ../../src/playing
import ./wording

pub view TimeToPick(game: GameView) {
  live overdue = Server.deadlines.overdue(game.code)
  live is_traveler = game.traveler?.is_you == true
  live name = wording.traveler_name(game)

  <div id="time-to-pick" class="card row" role="status">
    if @overdue != :pick and game.pick_deadline is some(deadline) {
      <p>
        {if @is_traveler { "You have" } else { "{@name} has" }}
        " {in_words(game.pace)} to pick, until {locale.date_time(deadline)}. "
        "After that, any player may end the game unread."
      </p>
    } else if @is_traveler {
      <p>"Your time is up, so any player may end the game unread. You can pick until they do."</p>
    } else {
      <p>"{@name}'s time is up, but they can still pick until someone ends the game."</p>
      <button class="end" on.click={await end_unread(game.code)}>"End the game unread"</button>
    }
  </div>
}

table in_words(pace: Pace) -> Str {
  :together => "ten minutes"
  :slow     => "three days"
}

fn end_unread(code: Text) {
  detail = "Everyone will see the passage and the moods. Nobody will win, and it can't be undone."
  if await dialog.confirm(
    "End this game unread?",
    detail,
    accept: "End it unread",
    decline: "Keep waiting",
    is_destructive: true,
  ) {
    await Server.playing.end_unread(code)
  }
}
