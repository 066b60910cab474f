import server/private_rows { Private }
import ../../share/mood { Mood }
import ../friends { other_passage }
import ../inscription { Inscription }
import ./breaking {
  at_six_words, begin, broken, carve, change_game, delete_game, gathering, picked_sorry, set_stage,
  turn_of, weathering,
}

const keeping_up = "an expedition keeps up with its legs"

const cause_rule =
  "an expedition changes only with a leg, or when a member leaves or is late to carve"

const just_set_out = Expedition { pace: :together, rota: ["cy", "bo", "ann"], phase: :in_play("A") }

fn as_first_leg(take db: State) -> State {
  change_game(edit db, game => { game.leg = Leg { expedition: "A", number: 1 } })
  db
}

// Game "A" was the first leg, and finished `age` ago. Ed has left, and Cy is to carve for Bo.
fn between_legs(age: Duration = 0s) -> State {
  var db = as_first_leg(at_six_words(picked_sorry))
  db.expeditions.put("A", Expedition {
    pace: :together,
    rota: ["cy", "bo", "di", "ed", "ann"],
    phase: :between_legs(Moment.epoch() - age),
    gone: ["ed"],
    finished_legs: ["A"],
    traveled: ["cy"],
  })

  db
}

fn second_leg(host_id: Text, players: List<Text>, traveler_id: Text) -> Game {
  Game {
    place: "Heron Tor",
    pace: :together,
    host_id,
    players,
    traveler_id,
    stage: turn_of(host_id, 1),
    carved_at: Moment.epoch(),
    leg: Leg { expedition: "A", number: 2 },
  }
}

const fair_leg = second_leg("cy", ["cy", "di", "ann"], "bo")

fn in_second_leg() -> State {
  var db = between_legs()
  add_leg(edit db, fair_leg)
  db
}

fn add_leg(edit db: State, leg: Game, code: Text = "B") {
  db.stones.put(code, Private(code, Inscription(other_passage)))
  db.deals.put(code, Private(code, List<Mood>.filled_by(leg.players.size, i => Mood.all[i])))
  db.games.put(code, leg)
  change_expedition(edit db, expedition => { expedition.phase = :in_play(code) })
}

fn change_expedition(edit db: State, change: fn(edit Expedition)) {
  var expedition = db.expeditions.get("A") else panic("there's no expedition")
  change(edit expedition)
  db.expeditions.put("A", expedition)
}

fn broken_by_leg(leg: Game) -> Text {
  broken(between_legs(), leg.host_id, db => add_leg(edit db, leg))
}

test "a later leg has only remaining members, and a traveler who hasn't traveled" {
  rule = "a later leg has only remaining members, and a traveler who hasn't traveled"
  expect broken_by_leg(fair_leg) == ""
  expect broken_by_leg(second_leg("cy", ["cy", "di", each("ed", "flo"), "ann"], "bo")) == rule
  expect broken_by_leg(second_leg("ann", ["bo", "di", "ann"], "cy")) == rule
  expect broken_by_leg(Game { ..fair_leg, leg: Leg { expedition: "Z", number: 2 } }) == rule
}

test "a new leg is the one that the rota calls for" {
  rule = "a new leg is the one that the rota calls for"
  expect broken_by_leg(
    each(
      second_leg("di", ["cy", "di", "ann"], "bo"),
      second_leg("cy", ["cy", "bo", "ann"], "di"),
      second_leg("cy", ["cy", "ann", "di"], "bo"),
      second_leg("cy", ["cy", "di"], "bo"),
      Game { ..fair_leg, pace: :slow },
      Game { ..fair_leg, leg: Leg { expedition: "A", number: 3 } },
    )
  ) == rule

  expect broken(in_second_leg(), "cy", db => add_leg(edit db, fair_leg, code: "C")) == rule

  // Nor can a stranger pass a game off as its first.
  expect broken(between_legs(), "flo", db => {
    carve(edit db, "B", "flo")
    _ = db.games.update("B", game => { game.leg = Leg { expedition: "A", number: 1 } })
  }) == rule
}

test "a later leg begins as any game does, and no other game skips the lobby" {
  expect broken_by_leg(Game { ..fair_leg, stage: turn_of("bo", 1) })
    == "a game begins with a traveler, two players or more, and a player's turn"
  expect broken_by_leg(Game { ..fair_leg, stage: turn_of("cy", 7) })
    == "a game keeps its name and its terms, and counts its turns truly"
  expect broken_by_leg(each(Game { ..fair_leg, leg: none }, Game { ..fair_leg, stage: :gathering }))
    == "only the host runs a game"
  expect broken(between_legs(), "cy", db => {
    add_leg(edit db, fair_leg)
    db.deals.remove("B")
  }) == "each player is dealt a different mood, once"
}

test "an expedition sets out with its first leg's people, in the rota's order" {
  saved: Expedition? = each(
    none,
    some(just_set_out),
    some(Expedition { ..just_set_out, rota: ["cy", "ann", "bo"] }),
    some(Expedition { ..just_set_out, rota: ["cy", "bo", "di", "ann"] }),
    some(Expedition { ..just_set_out, pace: :slow }),
    some(Expedition { ..just_set_out, gone: ["bo"] }),
    some(Expedition { ..just_set_out, traveled: ["bo"] }),
    some(Expedition { ..just_set_out, finished_legs: ["Z"] }),
  )
  expect broken(as_first_leg(gathering()), "ann", db => {
    begin(edit db, [:sorry, :weary])
    if saved is some(expedition) { db.expeditions.put("A", expedition) }
  }) == if saved == just_set_out { "" } else { keeping_up }
}

test "a leg that finishes is counted once, with its traveler, and starts the carver's time" {
  cheat = each("none", "no leg", "leg twice", "no traveler", "other traveler", "early", "gone")
  var before = as_first_leg(at_six_words(:reading))
  before.expeditions.put("A", just_set_out)
  expect broken(before, "cy", db => {
    set_stage(edit db, picked_sorry)
    change_expedition(edit db, expedition => {
      if cheat != "no leg" { expedition.finish_leg("cy", Moment.epoch()) }
      match cheat {
        "leg twice" => expedition.finished_legs.push("A")
        "no traveler" => expedition.traveled.clear()
        "other traveler" => expedition.traveled = ["bo"]
        "early" => expedition.phase = :between_legs(Moment.epoch() - 1ms)
        "gone" => expedition.gone.push("bo")
        else => {}
      }
    })
  }) == if cheat == "none" { "" } else { keeping_up }
}

test "calling off the first leg deletes the expedition, and calling off another loses its host" {
  var first = as_first_leg(weathering())
  first.expeditions.put("A", just_set_out)
  expect broken(first, "ann", db => delete_game(edit db, "A")) == keeping_up
  expect broken(first, "ann", db => {
    delete_game(edit db, "A")
    db.expeditions.remove("A")
  }) == ""

  loser = each("cy", "di", "nobody", "everyone")
  expect broken(in_second_leg(), "cy", db => {
    delete_game(edit db, "B")
    db.called_off_legs.put("B", "A")
    match loser {
      "nobody" => change_expedition(edit db, it => { it.phase = :between_legs(Moment.epoch()) })
      "everyone" => db.expeditions.remove("A")
      else => change_expedition(edit db, it => it.call_off_leg(loser, Moment.epoch()))
    }
  }) == if loser == "cy" { "" } else { keeping_up }
}

test "a leg that's called off still leads to its expedition, and no other code does" {
  rule = "a leg that's called off still leads to its expedition"
  noted: Text? = each(none, some("A"), some("Z"))
  expect broken(in_second_leg(), "cy", db => {
    delete_game(edit db, "B")
    change_expedition(edit db, it => it.call_off_leg("cy", Moment.epoch()))
    if noted is some(code) { db.called_off_legs.put("B", code) }
  }) == if noted == "A" { "" } else { rule }

  var before = in_second_leg()
  before.called_off_legs.put("C", "A")
  expect broken(before, "cy", db => db.called_off_legs.remove("C")) == rule
  expect broken(before, "cy", db => db.called_off_legs.put(each("B", "D"), "A")) == rule
}

test "a member goes by their own choice, or as a carver who is late, and not a moment early" {
  (user_id, leaver) = (each("cy", "di", "ed", "flo"), each("cy", "di"))
  age = each(10m - 1ms, 10m)
  is_fair = user_id == leaver or (user_id == "di" and age == 10m)
  expect broken(between_legs(age), user_id, db => {
    change_expedition(edit db, it => it.lose_member(leaver, Moment.epoch()))
  }) == if is_fair { "" } else { cause_rule }
}

test "nobody comes back, joins later, leaves during a leg or changes the score or the clock" {
  cheat = each("return", "join", "leave", "score", "travel", "clock", "begin", "delete")
  before = if cheat == "leave" or each(true, false) { in_second_leg() } else { between_legs(1m) }
  expect broken(before, "di", db => {
    change_expedition(edit db, expedition => match cheat {
      "return" => expedition.gone.clear()
      "join" => expedition.rota.push("flo")
      "leave" => expedition.gone.push("di")
      "score" => expedition.finished_legs.push("B")
      "travel" => expedition.traveled.clear()
      "clock" => expedition.phase = :between_legs(Moment.epoch())
      else => expedition.phase = :in_play("Z")
    })

    if cheat == "delete" { db.expeditions.remove("A") }
  }) == cause_rule
}

test "an expedition that's over never changes" {
  var before = between_legs()
  change_expedition(edit before, it => it.gone.extend(["bo", "di"]))
  expect broken(before, "ann", db => change_expedition(edit db, it => it.gone.push("ann")))
    == "an expedition that's over never changes"
}

test "nobody invites a leg's people to play again until the expedition is over" {
  rule = "only someone in a finished game invites its people to the next"
  var over = between_legs()
  change_expedition(edit over, it => it.gone.extend(["bo", "di"]))
  (before, expected) = each((between_legs(), rule), (in_second_leg(), rule), (over, ""))
  expect broken(before, "ann", db => carve(edit db, "C", "ann", follows: "A")) == expected
}
