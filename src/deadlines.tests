// A button that waits for someone's time to be up comes when the server would accept it.
import test_tabs
import server/scenarios { move_clock, wait }
import ../share/pace { Pace }
import ./friends { begun }
import ./main { play_with_wrong_clocks }

with scenarios, test_tabs

// The date jumps, as it does for a device that has slept, and the page isn't reloaded.
fn expect_offer_after(limit: Duration, is_offered: fn() -> Bool) {
  move_clock(limit - 10s)
  for _ in 0..9 {
    wait(1s)
    expect not is_offered()
  }

  wait(5s)
  expect is_offered()
}

test "a skip is offered on time, whatever the device's clock says" (minutes_ahead: i16) {
  (pace, limit) = each((Pace.together, 2m), (Pace.slow, 24h))
  play_with_wrong_clocks(1m * Int(minutes_ahead), () => {
    friends = begun(pace)
    tab = friends.tab_of(friends.cy)
    friends.weather(0)
    expect_offer_after(limit, () => tab.screen().contains("Skip"))
    tab.click("Skip {friends.seen_by(friends.player_to_move()).you.name}'s turn")
    expect friends.turn().number == 3 and not tab.screen().contains("Skip")
  })
}
