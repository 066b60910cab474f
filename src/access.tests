import calls { Edit }
import server/access_test { Customer }
import server/scenarios { Reply, TestClient, anonymous, checkpoint, move_clock, wait }
import server/two_worlds
import ./account { joined, mailed_code, signed_in }
import ./chance
import ./main { play }
import ./people { invited }
import ./gathering
import ./invitations
import ./friends {
  Friends, begun, first_seven, first_six, gathered, kings_boast, loving_six, other_passage,
  won_by_bo,
}
import ./playing
import ../share/mood { Mood }
import ../share/passage { Passage }
import ./overview
import ./reset
import ./deadlines
import ./party { Party, after_first_leg }

// This fails if a user can see or change what's another's, or use what's only for staff. It finds
// each export by itself. If the app is meant to share
// something, list that here.
test "each route keeps users apart" with scenarios {
  set_time_limit(5m)
  access_test.run(play, set_up_users, [
    :shared("/_calls/account/join"),
    :shared("/_calls/reset/*"),
    // Whoever has a game's code is invited.
    :shared("/_calls/invitations/show"),
    :shared("/_calls/invitations/join"),
    // A host may keep anyone out of their own game, including someone who has just left it.
    :shared_input("POST /_calls/invitations/send_away", "person_id"),
  ])
}

// The test above lets a `:shared` route send anything. Each of these plays a scene twice, changing
// only a secret, and fails if any route then sends an outsider something different.
test "only staff can tell what a member's email address is" with scenarios {
  set_time_limit(5m)
  two_worlds.run(play, worlds => {
    (admin, (bo, _)) = (signed_in("admin"), invited("bo"))
    _ = worlds.secretly_either(
      owner: admin,
      outsiders: [bo, anonymous()],
      () => admin.post_call(Server.people.invite("Ann", "ann@example.com", :member)),
      () => admin.post_call(Server.people.invite("Ann", "amy@example.com", :member)),
    )
    host_a_game(bo)
  })
}

test "while friends gather, nobody but the host can tell what was carved, even by the game's name"
    with scenarios {
  set_time_limit(5m)
  two_worlds.run(play, worlds => {
    (ann, bo, stranger) = (joined("Ann"), joined("Bo"), joined("Di"))
    _ = worlds.secretly_either(
      owner: ann,
      outsiders: [bo, stranger],
      () => ann.post_call(Server.gathering.carve(kings_boast)),
      () => ann.post_call(Server.gathering.carve("{other_passage} So ends our tale.")),
    )
    code = ann.send(Server.overview.open_games())[0].code
    bo.send(Server.invitations.join(code))

    // A rewrite says what it's replacing, and a refusal mustn't confirm that.
    guess = Passage.of(kings_boast.replace("\n", " ")) else never
    for outsider in [bo, stranger] {
      _ = outsider.post_call(Server.gathering.rewrite(code, Edit.of(guess, other_passage)))
    }

    host_a_game(bo)
    reset_a_password(bo)
  })
}

// `two_worlds` can't make up arguments for the calls in these two, so a scene has to show it some.
fn host_a_game(outsider: TestClient) {
  friends =
    Friends { ann: outsider, bo: joined("player"), cy: joined("traveler"), code: "" }.in_new_game()
  friends.ann.send(friends.naming(friends.cy))
  _ = carve_and_weather(friends, other_passage, [])
}

fn reset_a_password(outsider: TestClient) {
  _ = joined("forgetful")
  since = checkpoint()
  outsider.send(Server.reset.send_link("forgetful@example.com"))
  outsider.send(Server.reset.set_password(mailed_code("forgetful", since), "a-new-password"))
}

test "neither the traveler nor an admin can tell which passage was carved, down to seven words"
    with scenarios {
  set_time_limit(5m)
  two_worlds.run(play, worlds => {
    (friends, admin) = (gathered(), signed_in("admin"))
    _ = worlds.secretly_either(
      owner: friends.ann,
      outsiders: [friends.cy, admin],
      () => friends.ann.post_call(friends.rewriting(kings_boast)),
      () => friends.ann.post_call(friends.rewriting(other_passage)),
    )
    friends.begin()
    friends.wear_down_to(first_seven)
    reset_a_password(friends.cy)
    for outsider in [copy friends.cy, admin] {
      _ = outsider.send(Server.gathering.carve(kings_boast))
    }
  })
}

test "the traveler can't tell which word was removed" with scenarios {
  set_time_limit(5m)
  two_worlds.run(play, worlds => {
    friends = begun()
    player = friends.player_to_move()
    _ = worlds.secretly_either(
      owner: player,
      outsiders: [friends.cy],
      () => player.post_call(friends.weathering(0)),
      () => player.post_call(friends.weathering(6)),
    )

    // A refusal mustn't say whether the word is still there.
    for position in [0, 6] { _ = friends.cy.post_call(friends.weathering(position)) }
    _ = friends.cy.send(Server.gathering.carve(kings_boast))
    reset_a_password(friends.cy)
    wait(2m)
    friends.cy.send(Server.playing.skip_turn(friends.code, 2))
  })
}

// This is meant to reveal everything, once six words remain.
const the_pick: [Str] = ["POST /_calls/playing/pick_mood"]

// Like `kings_boast`, this can leave "I loved only you come home", but from other places and with
// other punctuation.
const goatherds_plea: Passage = """
  “I never loved goats, who steal only bread at midnight.
  Our brave captain wept, then blamed you! His poor mother
  saw seven ships come without paying for any good wine.
  Trust no ferryman, keep dry socks, never sing before home.”
  """

test "with six words to read, the traveler can't tell what else was carved, or where or when it went"
    with scenarios {
  set_time_limit(5m)
  two_worlds.run(play, except: the_pick, worlds => {
    friends = gathered()
    friends.ann.send(friends.naming(friends.cy))
    _ = worlds.secretly_either(
      owner: friends.ann,
      outsiders: [friends.cy],
      () => carve_and_weather(friends, kings_boast, all_but(loving_six)),
      () => carve_and_weather(friends, goatherds_plea, all_but([0, 2, 6, 16, 23, 39]).reversed()),
    )
    expect friends.seen_by(friends.cy).scene
      == :reading(["I", "loved", "only", "you", "come", "home"])

    // Being overdue shows the traveler nothing more.
    move_clock(10m)
    _ = friends.cy.post_call(Server.playing.end_unread(friends.code))

    // A refusal mustn't say where the survivors are.
    for position in [0, 15] {
      _ = friends.cy.post_call(Server.playing.weather(friends.code, 34, position))
    }

    _ = friends.cy.send(Server.gathering.carve(kings_boast))
    reset_a_password(friends.cy)
  })
}

fn all_but(kept: [Int]) -> List<Int> { List.filled_by(40, at => at).filter(at => not kept.has(at)) }

fn carve_and_weather(friends: Friends, passage: Passage, removed: [Int]) -> Reply {
  reply = friends.ann.post_call(friends.rewriting(passage))
  friends.ann.send(friends.beginning())
  for position in removed { friends.weather(position) }
  reply
}

test "until the game is finished, nobody else can tell which mood Bo was dealt" with scenarios {
  set_time_limit(5m)
  is_worn_down = each(false, true)
  two_worlds.run(play, except: if is_worn_down { the_pick } else { [] }, worlds => {
    friends = gathered()
    friends.ann.send(friends.naming(friends.cy))
    _ = worlds.secretly_either(
      owner: friends.bo,
      outsiders: [friends.ann, friends.cy],
      () => begin_with_stacked_deck(friends, :sorry),
      () => begin_with_stacked_deck(friends, :weary),
    )
    wait(2m)
    friends.cy.send(Server.playing.skip_turn(friends.code, 1))
    if is_worn_down { friends.wear_down_to(first_six) } else { friends.weather(0) }
    for outsider in [copy friends.ann, copy friends.cy] {
      _ = outsider.post_call(Server.playing.end_unread(friends.code))
    }

    reset_a_password(friends.cy)
  })
}

// Ann is dealt the first mood on the list, and goes first.
fn begin_with_stacked_deck(friends: Friends, bos_mood: Mood) -> Reply {
  beginning = friends.beginning()
  chance.fix_deal(seat: 1, mood: bos_mood)
  reply = friends.ann.post_call(beginning)
  expect friends.mood_of(friends.bo) == bos_mood
  reply
}

test "neither a later leg's traveler nor someone who has left can tell what was carved"
    with scenarios {
  set_time_limit(5m)
  two_worlds.run(play, worlds => {
    party = after_first_leg()
    party.who("Bo").send(party.leaving())
    cy = party.who("Cy")
    _ = worlds.secretly_either(
      owner: cy,
      outsiders: [party.who("Di"), party.who("Bo")],
      () => cy.post_call(party.carving(kings_boast)),
      () => cy.post_call(party.carving(other_passage)),
    )
    party.wear_down(party.leg_in_play(), words_left: 7)
    show_other_calls(party.who("Bo"))
  })
}

test "someone who has left can't tell a later leg's words or moods, even at the end"
    with scenarios {
  set_time_limit(5m)
  two_worlds.run(play, worlds => {
    party = after_first_leg()
    party.who("Bo").send(party.leaving())
    _ = worlds.secretly_either(
      owner: party.who("Cy"),
      outsiders: [party.who("Bo")],
      () => carve_with_stacked_deck(party, kings_boast, :sorry),
      () => carve_with_stacked_deck(party, other_passage, :weary),
    )
    party.finish(party.leg_in_play(), :mood_of("Cy"))
    party.who("Di").send(party.leaving())
    expect party.standings("Bo") == "Cy 3, Bo 2 gone, Di 1 gone, Ann 0"
    show_other_calls(party.who("Bo"))
  })
}

test "the traveler of a game that's carved again can't tell its passage, or where that came from"
    with scenarios {
  set_time_limit(5m)
  two_worlds.run(play, worlds => {
    (kings, ed) = (won_by_bo(), joined("Ed"))
    goats = kings.in_new_game(passage: other_passage)
    goats.begin()
    goats.finish()
    _ = worlds.secretly_either(
      owner: kings.ann,
      outsiders: [ed],
      () => kings.ann.post_call(kings.carving_again()),
      () => kings.ann.post_call(goats.carving_again()),
    )
    code = kings.ann.send(Server.overview.open_games())[0].code
    for guest in [copy kings.bo, copy ed] { guest.send(Server.invitations.join(code)) }
    again = Friends { ..kings, cy: ed, code }
    again.begin()
    _ = ed.post_call(again.carving_again())
    show_other_calls(ed)
  })
}

fn show_other_calls(outsider: TestClient) {
  host_a_game(outsider)
  reset_a_password(outsider)
}

// Cy is dealt `cys_mood`, and goes first.
fn carve_with_stacked_deck(party: Party, passage: Passage, cys_mood: Mood) -> Reply {
  carving = party.carving(passage)
  chance.fix_leg(seat: 0, mood: cys_mood)
  reply = party.who("Cy").post_call(carving)
  expect party.leg_seen_by("Cy", party.leg_in_play()).you.mood == cys_mood
  reply
}

// List what a lower role may use after `except`, so that a route that's added later is refused too.
const only_for_admins = """
  /_calls/people/* except /_calls/people/list /_calls/people/invite /_calls/people/withdraw
  /_calls/people/set_disabled
  """

// This is called for each of two users, on one server. If the test can't make an export work, it
// prints a line to add here, and a release waits for that.
fn set_up_users(name: Str) -> Customer {
  (user, signed_out, admin) = (joined(name), joined("old-{name}"), signed_in("admin"))
  expect signed_out.post("/_calls/sign_out", "").status() == 204
  ((clerk, _), (leaver, leaver_id)) =
    (invited("clerk-{name}", :staff), invited("left-{name}", :staff))
  code = user.send(Server.gathering.carve("{name} {kings_boast}"))
  leaver.send(Server.invitations.join(code))
  friends = Friends { ann: user, bo: joined("player-{name}"), cy: joined("traveler-{name}"), code }
  make_every_move(friends.in_new_game())
  leave_unread(friends)
  members = go_on_expedition(name).members.values() + wait_for_carver(name).members.values()
  Customer {
    people: [friends.ann, friends.bo, friends.cy] + members,
    staff: [copy admin, copy clerk],  // They may see every user's data.
    staff_only: ["/_calls/people/*"],
    refused: [(signed_out, "/_calls/account/my_name"), (clerk, only_for_admins)],
    leavers: [(leaver, admin.new_call(Server.people.set_disabled(leaver_id, true)))],
  }
}

// The access test can't find its own way through a game, so this shows it each call.
fn make_every_move(friends: Friends) {
  friends.bo.send(Server.invitations.leave(friends.code))
  friends.bo.send(Server.invitations.join(friends.code))
  _ = friends.ann.send(friends.rewriting(other_passage))
  friends.begin()
  wait(2m)
  friends.cy.send(Server.playing.skip_turn(friends.code, 1))
  friends.finish(picked: :boastful)
  _ = friends.ann.send(Server.gathering.carve(kings_boast, :slow, friends.code))
  _ = friends.ann.send(friends.carving_again())
}

// The shortest passage keeps the set-up short.
fn leave_unread(company: Friends) {
  friends = company.in_new_game(passage: "rock ".repeat(30))
  friends.begin()
  for position in 0..24 { friends.weather(position) }
  move_clock(10m)
  friends.bo.send(Server.playing.end_unread(friends.code))
}

fn go_on_expedition(customer: Str) -> Party {
  names = ["leader", "second", "first", "third"].map(part => "{part}-{customer}")
  party = Party.led_by(names, :together, "rock ".repeat(30))
  party.finish(party.code, :mood_of(names[0]))
  party.finish(party.who(names[2]).send(party.carving("crag ".repeat(30))), :unread)
  move_clock(10m)
  last = party.who(names[3])
  last.send(party.going_on())
  last.send(party.leaving())
  expect last.send(Server.overview.legs(party.code)).size == 2
  party
}

fn wait_for_carver(customer: Str) -> Party {
  names = ["host", "waiter", "carver"].map(part => "{part}-{customer}")
  party = Party.led_by(names, :together, "rock ".repeat(30))
  party.finish(party.code, :unheld)
  move_clock(10m)
  expect party.who(names[0]).send(Server.deadlines.overdue_leg(party.code)) is not none
  party
}
