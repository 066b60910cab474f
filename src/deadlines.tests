// What the others can do when someone's time is up, and when they're offered it.
import test_tabs { BrowserTab, css }
import server/scenarios { TestClient, move_clock, wait }
import ../share/pace { Pace }
import ./friends { Friends, begun, first_seven }
import ./main { play, play_with_wrong_clocks }
import ./playing

with scenarios, test_tabs

// No page is reloaded. For a device that `has_slept`, the date jumps to just before the limit.
fn expect_offer_after(
  limit: Duration,
  tabs: [BrowserTab],
  has_slept: Bool,
  is_offered: fn(BrowserTab) -> Bool,
) {
  if has_slept { move_clock(limit - 10s) } else { wait(limit - 10s) }
  for _ in 0..9 {
    wait(1s)
    expect not tabs.any(is_offered)
  }

  wait(5s)
  expect tabs.all(is_offered)
}

// Ann is late, while Bo and the traveler have the game open.
fn expect_skip_on_time(pace: Pace, limit: Duration, has_slept: Bool) {
  friends = begun(pace)
  friends.give_turn_to(friends.bo)
  (bo, cy) = (friends.tab_of(friends.bo), friends.tab_of(friends.cy))
  friends.weather(1)
  late_turn = friends.turn().number
  expect_offer_after(limit, [bo, cy], has_slept, tab => tab.screen().contains("Skip"))
  expect bo.is_visible("Skip Ann's turn")
  cy.click("Skip Ann's turn")
  expect friends.turn().number == late_turn + 1 and not cy.screen().contains("Skip")
}

test "a skip is offered on time, whatever the device's clock says" (minutes_ahead: i16) {
  set_time_limit(2m)
  (pace, limit) = each((Pace.together, 2m), (Pace.slow, 24h))
  play_with_wrong_clocks(1m * Int(minutes_ahead), () => {
    expect_skip_on_time(pace, limit, has_slept: true)
  })
}

test "a device that's five minutes slow or fast offers a skip by the server's clock" {
  play_with_wrong_clocks(each(-5m, 5m), () => expect_skip_on_time(:together, 2m, has_slept: false))
}

test "ending unread is offered on time, whatever the device's clock says" (minutes_ahead: i16) {
  set_time_limit(2m)
  (pace, limit) = each((Pace.together, 10m), (Pace.slow, 72h))
  play_with_wrong_clocks(1m * Int(minutes_ahead), () => {
    friends = begun(pace)
    friends.wear_down_to(first_seven)
    tab = friends.tab_of(friends.bo)
    friends.weather(6)
    expect_offer_after(limit, [tab], has_slept: true, it => it.is_visible("End the game unread"))
    friends.bo.send(Server.playing.end_unread(friends.code))
  })
}

test "the traveler has ten minutes or three days, from the move that leaves six words" {
  (pace, limit) = each((Pace.together, 10m), (Pace.slow, 72h))
  play(() => {
    friends = begun(pace)
    friends.wear_down_to(first_seven)
    move_clock(1h)
    friends.weather(6)
    asking = Server.deadlines.overdue(friends.code)
    move_clock(limit - 1s)
    expect friends.cy.send(asking) == :nothing
    move_clock(1s)
    expect friends.cy.send(asking) == :pick
  })
}

// Presses whatever the page offers that takes the game forward.
fn press_on(friends: Friends, person: TestClient) {
  tab = friends.tab_of(person)
  for start in ["Skip ", "king", "Weather “", "Sorry", "Declare ", "End the game", "End it"] {
    label = tab.texts(css("button:enabled")).first_where(it => it.starts_with(start)) else continue
    tab.click(css("button:enabled", text: label))
  }

  tab.close()
}

test "whoever walks away from a game, the others can finish it" {
  set_time_limit(2m)
  (pace, is_down_to_six) = (each(Pace.together, Pace.slow), each(false, true))
  play(() => {
    friends = begun(pace)
    friends.wear_down_to([1, 2, 3, 4, 5, 6, 7])
    if is_down_to_six { friends.weather(4) }
    var staying: List<TestClient> = [friends.ann, friends.bo, friends.cy]
    _ = staying.remove(each(0..3))
    for _ in 0..2 {
      move_clock(72h)
      for person in staying { press_on(friends, person) }
    }

    expect friends.seen_by(staying[0]).scene is :finished(_, _)
  })
}
