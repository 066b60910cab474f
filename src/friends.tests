// What the scenes share: a passage, and some friends to play with it.
import calls { Edit, ExportCall, Seen }
import tasks
import test_tabs { BrowserTab, css }
import server/scenarios { TestClient }
import ../share/passage { Passage }
import ./account { joined }
import ./game_view { GameView, ShownTurn }
import ./gathering
import ./invitations
import ./beginning { Sides }
import ./playing
import ../share/kind { Kind }
import ../share/mood { Mood }
import ../share/pace { Pace }

// It has forty words. "I" is at 0, 10, 15, 20 and 30.
pub const kings_boast: Passage = """
  I was the greatest king these mountains have ever known.
  I built ten towers and I loved only you, Mara.
  I am sorry for the long winter and the wolves.
  I wait here still, so come home when snow melts.
  """

pub const other_passage: Passage = """
  Nobody warned us about goats who steal bread at midnight.
  Our brave captain wept, then blamed his own poor mother.
  Seven ships sailed away without paying for any good wine.
  Trust no ferryman, keep dry socks, never sing before breakfast.
  """

// It has 32 words, and some differ only in the dot of an i.
pub const in_turkish: Passage = """
  sinir kir sık sınır kır bitti. Bir gün seni gördüm, kalbim ışık gibi yandı.
  Şimdi gittin, içim acıyor, dilim sustu. Yıllar bitti, kapım açık kaldı.
  Affet beni, sevgilim, yine eve dön artık.
  """

// Positions to give `wear_down_to`. After `first_seven`, the last move takes position 6.
pub const first_six: [Int] = [0, 1, 2, 3, 4, 5]
pub const first_seven: [Int] = [0, 1, 2, 3, 4, 5, 6]

// In `kings_boast`, these are "I loved only you, come home".
pub const loving_six: [Int] = [15, 16, 17, 18, 35, 36]

// The words that a page shows as surviving.
pub fn on_the_rock(tab: BrowserTab) -> Text { tab.texts(css(".word:not(.gone)")).join(" ") }

// Ann is the host.
pub data Friends { ann: TestClient, bo: TestClient, cy: TestClient, code: Text }

pub fn gathered(pace: Pace = :together) -> Friends {
  Friends { ann: joined("Ann"), bo: joined("Bo"), cy: joined("Cy"), code: "" }.in_new_game(pace)
}

pub fn Friends.in_new_game(
  self,
  pace: Pace = :together,
  passage: Passage = kings_boast,
) -> Friends {
  code = @ann.send(Server.gathering.carve(passage, pace))
  @bo.send(Server.invitations.join(code))
  @cy.send(Server.invitations.join(code))
  Friends { ..self, code }
}

pub fn Friends.seen_by(self, viewer: TestClient) -> GameView {
  viewer.send(Server.game_view.show(@code))
}

pub fn Friends.tab_of(self, viewer: TestClient) -> BrowserTab { viewer.open_tab("/games/{@code}") }

pub fn Friends.id_of(self, friend: TestClient) -> Text { @seen_by(friend).you.id }

pub fn Friends.naming(self, traveler: TestClient) -> ExportCall<()> {
  Server.beginning.name_traveler(@code, @id_of(traveler))
}

// The call that Ann's page would send now.
pub fn Friends.beginning(self) -> ExportCall<()> {
  game = @seen_by(@ann)
  sides = Sides { players: game.players.map(it => it.id), traveler_id: game.traveler?.id }
  Server.beginning.begin(@code, Seen.of(sides))
}

// Ann and Bo play, and Cy is the traveler.
pub fn Friends.begin(self) {
  @ann.send(@naming(@cy))
  @ann.send(@beginning())
}

pub fn begun(pace: Pace = :together) -> Friends {
  friends = gathered(pace)
  friends.begin()
  friends
}

pub fn Friends.mood_of(self, player: TestClient) -> Mood {
  @seen_by(player).you.mood else panic("they have no mood")
}

pub fn Friends.unheld_mood(self) -> Mood {
  held = [@mood_of(@ann), @mood_of(@bo)]
  Mood.all.first_where(mood => not held.has(mood)) else never
}

pub fn Friends.turn(self) -> ShownTurn {
  :weathering(turn, _) = @seen_by(@ann).scene else panic("it's nobody's turn")
  turn
}

pub fn Friends.player_to_move(self) -> TestClient {
  if @turn().player_id == @id_of(@ann) { @ann } else { @bo }
}

pub fn Friends.waiting_player(self) -> TestClient {
  if @turn().player_id == @id_of(@ann) { @bo } else { @ann }
}

pub fn Friends.weathering(self, position: Int) -> ExportCall<()> {
  Server.playing.weather(@code, @turn().number, position)
}

pub fn Friends.weather(self, position: Int) { @player_to_move().send(@weathering(position)) }

// If it isn't this player's turn, the other takes the word at `position`.
pub fn Friends.give_turn_to(self, player: TestClient, position: Int = 0) {
  if @turn().player_id != @id_of(player) { @weather(position) }
}

// Removes all the words that aren't kept, from the first to the last.
pub fn Friends.wear_down_to(self, kept: [Int]) {
  :weathering(_, words) = @seen_by(@ann).scene else panic("it's nobody's turn")
  for position in 0..words.size {
    if not kept.has(position) { @weather(position) }
  }
}

pub fn worn_down(pace: Pace = :together) -> Friends {
  friends = begun(pace)
  friends.wear_down_to(loving_six)
  friends
}

// Plays a game that has just begun to its end.
pub fn Friends.finish(self, kept: [Int] = first_six, picked: Mood = :sorry) {
  @wear_down_to(kept)
  @cy.send(Server.playing.pick_mood(@code, picked))
}

pub fn won_by_bo() -> Friends {
  friends = begun()
  friends.finish(loving_six, friends.mood_of(friends.bo))
  friends
}

pub fn Friends.carving_again(
  self,
  pace: Pace = :together,
  kind: Kind = :single,
) -> ExportCall<Text> {
  Server.gathering.carve_again(@code, pace, kind)
}

// The first of these carves this game's passage again, and the others join. Nobody is the traveler
// yet. In the new game's `Friends`, they take Ann's, Bo's and Cy's parts.
pub fn Friends.carved_again(self, ann: TestClient, bo: TestClient, cy: TestClient) -> Friends {
  code = ann.send(@carving_again())
  for guest in [copy bo, copy cy] { guest.send(Server.invitations.join(code)) }
  Friends { ann, bo, cy, code }
}

// The call that the host's page would send now.
pub fn Friends.rewriting(self, text: Text) -> ExportCall<Text> {
  :gathering(some(carved)) = @seen_by(@ann).scene else panic("the game has begun")
  Server.gathering.rewrite(@code, Edit.of(carved, text))
}

// Sends two calls at once, in each order that a simulation tries, and expects just one to succeed.
pub fn first_wins_race<T: Owned + Copy>(
  first: (TestClient, ExportCall<()>),
  second: (TestClient, ExportCall<T>),
) -> Bool {
  var statuses = List<Int>()
  simulate(only: [], () => {
    statuses = tasks.map_index(2, i => {
      reply = if i == 0 { first.0.post_call(first.1) } else { second.0.post_call(second.1) }
      reply.status()
    })
  })

  // A 500 would mean that only `State.rules` had stopped the other.
  expect statuses.sorted() is [200, 400..=499]
  statuses[0] == 200
}
