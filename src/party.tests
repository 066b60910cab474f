// What the scenes of expeditions share. People go by their names.
import calls { ExportCall, Seen }
import test_tabs { BrowserTab, css }
import server/scenarios { TestClient, move_clock }
import ../share/mood { Mood }
import ../share/pace { Pace }
import ../share/passage { Passage }
import ./account { joined }
import ./expedition { NextLeg }
import ./expedition_view { ExpeditionView }
import ./friends { Friends, kings_boast, other_passage }
import ./game_view { GameView }
import ./gathering
import ./invitations
import ./legs
import ./playing

// `code` is the first leg's, and so the expedition's.
pub data Party { members: Map<Text, TestClient>, code: Text }

pub fn Party.who(self, name: Str) -> TestClient {
  @members.get(name) else panic("{name} isn't in the party")
}

// The first leg's host, who stays to the end in every scene.
fn Party.host(self) -> Text { copy @members.keys()[0] }

// Ann carves, the others join in order, and Cy is named the traveler. The first leg has begun.
pub fn set_out(guests: [Text] = ["Bo", "Cy", "Di"], pace: Pace = :together) -> Party {
  Party.led_by(["Ann"] + guests, pace, kings_boast)
}

// The first of `names` hosts, and the third is the traveler.
pub fn Party.led_by(names: [Text], pace: Pace, passage: Passage) -> Party {
  clients = names.map(name => joined(name))
  code = clients[0].send(Server.gathering.carve(passage, pace, none, :expedition))
  for guest in clients[1..] { guest.send(Server.invitations.join(code)) }
  Friends { ann: clients[0], bo: clients[1], cy: clients[2], code }.begin()
  var members = Map<Text, TestClient>()
  for i, name in names { members[name] = clients[i] }
  Party { members, code }
}

// The rota is Cy, Bo, Di and Ann. Cy has picked Bo's mood, so Bo has 2 and Cy has 1.
pub fn after_first_leg(pace: Pace = :together) -> Party {
  party = set_out(pace: pace)
  party.finish(party.code, :mood_of("Bo"))
  party
}

pub fn Party.seen_by(self, name: Str) -> ExpeditionView {
  @who(name).send(Server.expedition_view.show(@code))
}

pub fn Party.leg_seen_by(self, name: Str, leg: Text) -> GameView {
  @who(name).send(Server.game_view.show(leg))
}

pub fn Party.tab_of(self, name: Str, leg: Text) -> BrowserTab {
  @who(name).open_tab("/games/{leg}")
}

pub fn Party.standings(self, viewer: Str = "Ann") -> Text {
  @seen_by(viewer).standings
    .map(it => "{it.name} {it.points}{if it.is_gone { " gone" } else { "" }}")
    .join(", ")
}

pub fn Party.next_leg(self) -> NextLeg {
  :between_legs(next) = @seen_by(@host()).outlook else panic("there's no leg to carve")
  next
}

pub fn Party.leg_in_play(self) -> Text {
  :in_play(_, some(leg)) = @seen_by(@host()).outlook else panic("no leg is in play")
  leg
}

// The call that a carver's page would send now.
pub fn Party.carving(self, passage: Passage = other_passage) -> ExportCall<Text> {
  Server.legs.carve(@code, Seen.of(@next_leg()), passage)
}

// The call that another member's page would send now.
pub fn Party.going_on(self) -> ExportCall<()> {
  next = @next_leg()
  Server.legs.go_on_without(@code, next.number, next.carver_id)
}

pub fn Party.leaving(self) -> ExportCall<()> { Server.legs.leave(@code) }

// Plays the next leg to its end, and returns its code.
pub fn Party.play_leg(self, carver: Str, traveler: Str, reading: Reading) -> Text {
  leg = @who(carver).send(@carving())
  expect @leg_seen_by(carver, leg).traveler?.name == traveler
  @finish(leg, reading)
  leg
}

// Removes words from the start of a leg that has just begun.
pub fn Party.wear_down(self, leg: Text, words_left: Int = 6) {
  game = @leg_seen_by(@host(), leg)
  :weathering(turn, _) | :approaching(turn) = game.scene else panic("it's nobody's turn")
  seat = game.players.find_where(player => player.id == turn.player_id) else never
  for i in 0..turn.words_to_go + 6 - words_left {
    player = @who(game.players[(seat + i) % game.players.size].name)
    player.send(Server.playing.weather(leg, turn.number + i, turn.words_gone + i))
  }
}

pub type Reading = mood_of(Text) | unheld | unread

pub fn Party.finish(self, leg: Text, reading: Reading) {
  @wear_down(leg)
  @end(leg, reading)
}

// Finishes a leg that's down to six words.
pub fn Party.end(self, leg: Text, reading: Reading) {
  game = @leg_seen_by(@host(), leg)
  picked = match reading {
    :mood_of(name) => @leg_seen_by(name, leg).you.mood
    :unheld => {
      held = game.players.map(player => @leg_seen_by(player.name, leg).you.mood)
      Mood.all.first_where(mood => not held.has(mood))
    }
    :unread => {
      move_clock(game.pace.time_to_pick)
      return @who(game.players[0].name).send(Server.playing.end_unread(leg))
    }
  }

  @who(game.traveler?.name else never).send(Server.playing.pick_mood(leg, picked else never))
}

// Each row's name and then its points, as a page shows them.
pub fn shown_standings(tab: BrowserTab) -> Text {
  tab.texts(css("#standings tbody td")).chunks(2).map(row => row.join(" ")).join(", ")
}

pub fn whats_next(tab: BrowserTab) -> Text { tab.texts(css("#whats-next p")).join(" ") }

pub fn offers(tab: BrowserTab) -> List<Text> { tab.texts(css("#whats-next a, #whats-next button")) }
