import server/private_rows { Private }
import ../friends { kings_boast }
import ../game { Stage }
import ./breaking { at_six_words, begin, broken, carve, change_game, gathering, picked_sorry }

const again_rule = "only someone in a finished game carves its passage again, word for word"

const memory_rule = "whoever has met a passage is remembered"

fn carve_again(edit db: State, earlier: Text, host_id: Text, stone: Inscription) {
  carve(edit db, "B", host_id)
  db.games.put("B", Game { ..db.games.get("B") else never, carved_from: earlier, origin: earlier })
  db.stones.put("B", Private("B", stone))
}

// Game "A" has the passage of "O", which Ann and Di played, and for which Ed traveled. Its other
// games are "over", "under way" and "called off".
fn with_shared_passage(traveler_id: Text = "cy") -> State {
  var db = gathering()
  change_game(edit db, game => { game = Game { ..game, traveler_id, origin: "O" } })
  first = Game {
    ..db.games.get("A") else never,
    players: ["ann", "di"],
    traveler_id: "ed",
    stage: picked_sorry,
    origin: none,
  }

  db.games.put("O", first)
  db.games.put("over", first)
  db.games.put("under way", Game { ..first, stage: :reading })
  db
}

fn begin_and_note(edit db: State, traveler_id: Text = "cy") {
  begin(edit db, [:sorry, :weary])
  for id in ["ann", "bo"] { db.encounters.put(("O", id), :as_player) }
  db.encounters.put(("O", traveler_id), :as_traveler("A"))
}

test "only someone in a finished game carves its passage again" {
  (user_id, stage) = (each("ann", "bo", "cy", "di"), each(Stage.reading, picked_sorry))
  earlier = each("A", "Z")
  refusal = broken(at_six_words(stage), user_id, db => {
    carve_again(edit db, earlier, user_id, Inscription(kings_boast))
  })

  is_fair = earlier == "A" and stage == picked_sorry and user_id != "di"
  expect refusal == if is_fair { "" } else { again_rule }
}

test "a passage that's carved again can't start with a word moved, changed, lost or worn away" {
  slip = each("moved", "changed", "lost", "worn")
  var stone = Inscription(kings_boast)
  match slip {
    "moved" => stone.words.swap(0, 1)
    "changed" => stone.words[9].text = "known"
    "lost" => stone.words.truncate(39)
    else => stone.weather(0, "bo")
  }

  expect broken(at_six_words(picked_sorry), "bo", db => carve_again(edit db, "A", "bo", stone))
    == if slip == "worn" { "only the host carves the passage" } else { again_rule }
}

test "a passage's traveler isn't shown it by any other game" {
  rule = "a passage's traveler isn't shown it by any other game"
  for id in ["di", "ed"] {
    expect broken(with_shared_passage(id), "ann", db => begin_and_note(edit db, id)) == rule
  }

  (person_id, encounter, is_fair) = each(
    ("cy", Encounter.as_player, false),
    ("cy", Encounter.as_traveler("over"), false),
    ("cy", Encounter.as_traveler("under way"), false),
    ("cy", Encounter.as_traveler("called off"), true),
    ("bo", Encounter.as_player, true),
    ("bo", Encounter.as_traveler("over"), true),
    ("bo", Encounter.as_traveler("under way"), false),
    ("bo", Encounter.as_traveler("called off"), true),
  )
  var db = with_shared_passage()
  db.encounters.put(("O", person_id), encounter)
  expect broken(db, "ann", after => begin_and_note(edit after)) == if is_fair { "" } else { rule }
}

test "everyone in a game that begins with a shared passage is noted, and stays so" {
  key: (Text, Text) = ("O", each("bo", "cy"))
  expect broken(with_shared_passage(), "ann", db => {
    begin_and_note(edit db)
    db.encounters.remove(key)
  }) == memory_rule

  var db = with_shared_passage()
  begin_and_note(edit db)
  expect broken(db, "ann", after => after.encounters.remove(key)) == memory_rule
  expect broken(db, "ann", after => after.encounters.put(key, :as_traveler("Z"))) == memory_rule
  expect broken(db, "ann", after => after.encounters.put(("O", "cy"), :as_player)) == memory_rule
}

test "a game starts with its source's origin, which only its host changes, and only in the lobby" {
  expect broken(at_six_words(picked_sorry), "bo", db => {
    carve_again(edit db, "A", "bo", Inscription(kings_boast))
    db.games.put("B", Game { ..db.games.get("B") else never, origin: none })
  }) == memory_rule

  (user_id, has_begun) = (each("ann", "bo"), each(false, true))
  var db = with_shared_passage()
  if has_begun { begin_and_note(edit db) }
  expect broken(db, user_id, after => change_game(edit after, game => { game.origin = none }))
    == if user_id == "ann" and not has_begun { "" } else { memory_rule }
}
