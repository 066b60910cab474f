// Games that an earlier build saved. The built server at commit 7bcf88c wrote this journal, with
// made-up accounts. In each game Ann hosts, Bo plays and Cy is the traveler, at two minutes a turn.
import gzip
import test_tabs { css }
import server/scenarios { TestClient, anonymous, checkpoint }
import ./account { joined, mailed_code, signed_in }
import ./friends { Friends, on_the_rock }
import ./main { play_with_files }
import ./playing
import ./reset

with scenarios, test_tabs

const journal: [u8] = embed "old_games.journal.gz"

// This one's passage is "wait...what" and 49 rocks.
const gathering_game = "SB5CP7FR"

// These have `joined_words` and 24 rocks, and only the rocks have been weathered.
const joined_words = "wait...what well--no king,and 1,000 U.S. well-known"
const game_at_seven_words = "KB4SYYA6"
const game_at_six_words = "UDT78XST"
const game_that_bo_won = "MGWCW89M"

fn play_old_game(code: Str, scene: fn(Friends)) {
  saved = gzip.decompress(journal, max_output: 1_000_000) catch e { panic("{e}") }
  play_with_files([("data/state.0", "\n{"-".repeat(62)}\n".bytes), ("data/state.1", saved)], () => {
    scene(Friends { ann: returning("Ann"), bo: returning("Bo"), cy: returning("Cy"), code })
  })
}

// A scene can't check a password that a real server hashed.
fn returning(name: Str) -> TestClient {
  since = checkpoint()
  anonymous().send(Server.reset.send_link("{name}@example.com"))
  anonymous().send(Server.reset.set_password(mailed_code(name, since), "a-password"))
  signed_in(name)
}

test "a finished game keeps its words, its result and its place in the records" {
  play_old_game(game_that_bo_won, friends => {
    tab = friends.tab_of(friends.cy)
    expect on_the_rock(tab) == joined_words + " rock".repeat(24) and tab.is_visible("30 words")
    expect tab.is_visible("Cy found it furious.") and tab.is_visible("Bo wins!")
    expect tab.texts(css(".person .badge")) == ["Lovesick", "Furious"]
    expect tab.count(css("#standings, #leg")) == 0 and tab.is_visible("Carve the next passage")

    home = friends.bo.open_tab("/")
    expect home.texts(css(".remnant strong")) == ["Furious: Bo won"]
    expect home.texts(css("#record span")) == ["Won 1 of 1"]
  })
}

test "a game that was being played keeps its words, and can be played to its end" {
  code = each(game_at_seven_words, game_at_six_words)
  play_old_game(code, friends => {
    if code == game_at_seven_words { friends.weather(29) }
    tab = friends.tab_of(friends.cy)
    expect tab.texts(css(".word"))
      == ["wait...what", "well--no", "king,and", "1,000", "U.S", "well-known"]
    expect tab.count(css("#standings, #leg")) == 0
    tab.click("Sorry")
    tab.click("Declare it sorry")
    expect tab.is_visible("Cy found it sorry.")
  })
}

test "a game that was already at six words can be ended unread at once, and changes no record" {
  play_old_game(game_at_six_words, friends => {
    expect friends.seen_by(friends.bo).pick_deadline is none
    expect friends.tab_of(friends.cy).has_text(css("#time-to-pick"), "Your time is up")
    tab = friends.tab_of(friends.bo)
    tab.click("End the game unread")
    tab.click("End it unread")
    expect tab.is_visible("Unread. Nobody wins.")

    // The records still count only the game that Bo won.
    tab.visit("/")
    expect tab.texts(css(".remnant strong")) == ["Unread", "Furious: Bo won"]
    expect tab.texts(css("#record span")) == ["Won 1 of 1"]
    expect friends.cy.open_tab("/").texts(css("#record span"))
      == ["Found a player's mood in 1 of 1"]
  })
}

test "an old game that reaches six words now gives its traveler the full time" {
  play_old_game(game_at_seven_words, friends => {
    friends.weather(29)
    expect friends.bo.send(Server.playing.end_unread(friends.code)) fails e
      and e.message == "The traveler still has time to pick."
  })
}

test "the host sees a passage that's now too long, and can begin with its fifty words" {
  play_old_game(gathering_game, friends => {
    carved: List<Text> = ["wait...what"] + List<Text>.filled(49, "rock")
    tab = friends.tab_of(friends.ann)
    expect tab.texts(css(".word")) == carved
    tab.click("Deal the moods and begin")
    expect tab.is_visible("44 turns to go") and tab.texts(css(".word")) == carved
  })
}

test "the host can rewrite a passage that's now too long, but only to meet the new count" {
  play_old_game(gathering_game, friends => {
    tab = friends.tab_of(friends.ann)
    tab.click("Rewrite the passage")
    tab.type("Passage", tab.value("Passage") + ".")
    tab.click("Carve it again")
    expect tab.is_visible("Carve between 30 and 50 words.") and tab.is_visible("51 words, cut 1")

    tab.type("Passage", "wait...what" + " rock".repeat(48))
    tab.click("Carve it again")
    expect tab.texts(css(".word")) == ["wait...", "what"] + List<Text>.filled(48, "rock")
  })
}

test "a passage that's now too long is carved again with its fifty words, and can begin" {
  play_old_game(gathering_game, first => {
    first.ann.send(first.beginning())
    for position in 0..44 { first.weather(position) }
    first.cy.send(Server.playing.pick_mood(first.code, :sorry))

    again = first.carved_again(first.cy, first.bo, joined("Ed"))
    carved: List<Text> = ["wait...what"] + List<Text>.filled(49, "rock")
    tab = again.tab_of(first.cy)
    expect tab.texts(css(".word")) == carved
    tab.click("Make Ed the traveler")
    tab.click("Deal the moods and begin")
    expect tab.is_visible("44 turns to go") and tab.texts(css(".word")) == carved
  })
}

test "a game that was already finished is carved again with its words as they were divided" {
  play_old_game(game_that_bo_won, first => {
    tab = first.bo.open_tab("/games/{first.bo.send(first.carving_again())}")
    expect on_the_rock(tab) == joined_words + " rock".repeat(24) and tab.count(css(".word")) == 30
  })
}
