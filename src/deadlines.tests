// What the others can do when someone's time is up, and when they're offered it.
import test_tabs { css }
import server/scenarios { TestClient, move_clock, wait }
import ../share/pace { Pace }
import ./friends { Friends, begun, first_seven }
import ./main { play, play_with_wrong_clocks }
import ./playing

with scenarios, test_tabs

// The date jumps, as it does for a device that has slept, and the page isn't reloaded.
fn expect_offer_after(limit: Duration, is_offered: fn() -> Bool) {
  move_clock(limit - 10s)
  for _ in 0..9 {
    wait(1s)
    expect not is_offered()
  }

  wait(5s)
  expect is_offered()
}

test "a skip is offered on time, whatever the device's clock says" (minutes_ahead: i16) {
  set_time_limit(2m)
  (pace, limit) = each((Pace.together, 2m), (Pace.slow, 24h))
  play_with_wrong_clocks(1m * Int(minutes_ahead), () => {
    friends = begun(pace)
    tab = friends.tab_of(friends.cy)
    friends.weather(0)
    expect_offer_after(limit, () => tab.screen().contains("Skip"))
    tab.click("Skip {friends.seen_by(friends.player_to_move()).you.name}'s turn")
    expect friends.turn().number == 3 and not tab.screen().contains("Skip")
  })
}

test "ending unread is offered on time, whatever the device's clock says" (minutes_ahead: i16) {
  set_time_limit(2m)
  (pace, limit) = each((Pace.together, 10m), (Pace.slow, 72h))
  play_with_wrong_clocks(1m * Int(minutes_ahead), () => {
    friends = begun(pace)
    friends.wear_down_to(first_seven)
    tab = friends.tab_of(friends.bo)
    friends.weather(6)
    expect_offer_after(limit, () => tab.is_visible("End the game unread"))
    friends.bo.send(Server.playing.end_unread(friends.code))
  })
}

test "the traveler has ten minutes or three days, from the move that leaves six words" {
  (pace, limit) = each((Pace.together, 10m), (Pace.slow, 72h))
  play(() => {
    friends = begun(pace)
    friends.wear_down_to(first_seven)
    move_clock(1h)
    friends.weather(6)
    asking = Server.deadlines.overdue(friends.code)
    move_clock(limit - 1s)
    expect friends.cy.send(asking) == :nothing
    move_clock(1s)
    expect friends.cy.send(asking) == :pick
  })
}

// Presses whatever the page offers that takes the game forward.
fn press_on(friends: Friends, person: TestClient) {
  tab = friends.tab_of(person)
  for start in ["Skip ", "king", "Weather “", "Sorry", "Declare ", "End the game", "End it"] {
    label = tab.texts(css("button:enabled")).first_where(it => it.starts_with(start)) else continue
    tab.click(css("button:enabled", text: label))
  }

  tab.close()
}

test "whoever walks away from a game, the others can finish it" {
  set_time_limit(2m)
  (pace, is_down_to_six) = (each(Pace.together, Pace.slow), each(false, true))
  play(() => {
    friends = begun(pace)
    friends.wear_down_to([1, 2, 3, 4, 5, 6, 7])
    if is_down_to_six { friends.weather(4) }
    var staying: List<TestClient> = [friends.ann, friends.bo, friends.cy]
    _ = staying.remove(each(0..3))
    for _ in 0..2 {
      move_clock(72h)
      for person in staying { press_on(friends, person) }
    }

    expect friends.seen_by(staying[0]).scene is :finished(_, _)
  })
}
