// What the scenes of expeditions share. People go by their names.
import calls { ExportCall, Seen }
import test_tabs { BrowserTab, css }
import server/scenarios { TestClient, move_clock }
import ../share/mood { Mood }
import ../share/pace { Pace }
import ../share/passage { Passage }
import ./account { joined }
import ./expedition { NextLeg }
import ./expedition_view { ExpeditionView }
import ./friends { Friends, kings_boast, other_passage }
import ./game_view { GameView }
import ./gathering
import ./invitations
import ./legs
import ./playing

// `code` is the first leg's, and so the expedition's.
pub data Party { members: Map<Text, TestClient>, code: Text }

pub fn Party.who(self, name: Str) -> TestClient {
  @members.get(name) else panic("{name} isn't in the party")
}

// Ann carves, the others join in order, and Cy is named the traveler. The first leg has begun.
pub fn set_out(
  guests: [Text] = ["Bo", "Cy", "Di"],
  pace: Pace = :together,
  passage: Passage = kings_boast,
) -> Party {
  ann = joined("Ann")
  var party = Party {
    code: ann.send(Server.gathering.carve(passage, pace, none, :expedition)),
    members: Map.of([ann], client => (Text("Ann"), client)),
  }

  for name in guests {
    party.members[name] = joined(name)
    party.who(name).send(Server.invitations.join(party.code))
  }

  Friends { ann, bo: party.who("Bo"), cy: party.who("Cy"), code: party.code }.begin()
  party
}

// The rota is Cy, Bo, Di and Ann. Cy has picked Bo's mood, so Bo has 2 and Cy has 1.
pub fn after_first_leg(pace: Pace = :together) -> Party {
  party = set_out(pace: pace)
  party.finish(party.code, :mood_of("Bo"))
  party
}

pub fn Party.seen_by(self, name: Str) -> ExpeditionView {
  @who(name).send(Server.expedition_view.show(@code))
}

pub fn Party.leg_seen_by(self, name: Str, leg: Text) -> GameView {
  @who(name).send(Server.game_view.show(leg))
}

pub fn Party.tab_of(self, name: Str, leg: Text) -> BrowserTab {
  @who(name).open_tab("/games/{leg}")
}

pub fn Party.standings(self, viewer: Str = "Ann") -> Text {
  @seen_by(viewer).standings
    .map(it => "{it.name} {it.points}{if it.is_gone { " gone" } else { "" }}")
    .join(", ")
}

pub fn Party.next_leg(self) -> NextLeg {
  :between_legs(next) = @seen_by("Ann").outlook else panic("there's no leg to carve")
  next
}

// The call that a carver's page would send now.
pub fn Party.carving(self, passage: Passage = other_passage) -> ExportCall<Text> {
  Server.legs.carve(@code, Seen.of(@next_leg()), passage)
}

// The call that another member's page would send now.
pub fn Party.going_on(self) -> ExportCall<()> {
  next = @next_leg()
  Server.legs.go_on_without(@code, next.number, next.carver_id)
}

pub fn Party.leaving(self) -> ExportCall<()> { Server.legs.leave(@code) }

// Plays the next leg to its end, and returns its code.
pub fn Party.play_leg(self, carver: Str, traveler: Str, reading: Reading) -> Text {
  leg = @who(carver).send(@carving())
  expect @leg_seen_by(carver, leg).traveler?.name == traveler
  @finish(leg, reading)
  leg
}

// Removes words from the start of a leg that has just begun, as long as Ann remains to see it.
pub fn Party.wear_down(self, leg: Text, words_left: Int = 6) {
  game = @leg_seen_by("Ann", leg)
  :weathering(turn, _) | :approaching(turn) = game.scene else panic("it's nobody's turn")
  seat = game.players.find_where(player => player.id == turn.player_id) else never
  for i in 0..turn.words_to_go + 6 - words_left {
    player = @who(game.players[(seat + i) % game.players.size].name)
    player.send(Server.playing.weather(leg, turn.number + i, turn.words_gone + i))
  }
}

pub type Reading = mood_of(Text) | unheld | unread

pub fn Party.finish(self, leg: Text, reading: Reading) {
  @wear_down(leg)
  @end(leg, reading)
}

// Finishes a leg that's down to six words.
pub fn Party.end(self, leg: Text, reading: Reading) {
  game = @leg_seen_by("Ann", leg)
  picked = match reading {
    :mood_of(name) => @leg_seen_by(name, leg).you.mood
    :unheld => {
      held = game.players.map(player => @leg_seen_by(player.name, leg).you.mood)
      Mood.all.first_where(mood => not held.has(mood))
    }
    :unread => {
      move_clock(game.pace.time_to_pick)
      return @who(game.players[0].name).send(Server.playing.end_unread(leg))
    }
  }

  @who(game.traveler?.name else never).send(Server.playing.pick_mood(leg, picked else never))
}

// Each row's name and then its points, as a page shows them.
pub fn shown_standings(tab: BrowserTab) -> Text {
  tab.texts(css("#standings tbody td")).chunks(2).map(row => row.join(" ")).join(", ")
}
