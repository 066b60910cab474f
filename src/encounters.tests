// Nobody who knows a passage is its traveler, and no traveler is shown it by another game.
import unicode
import server/scenarios { TestClient, kill, start }
import ../share/passage { Passage }
import ./account { joined }
import ./friends {
  Friends, first_six, first_wins_race, gathered, in_turkish, kings_boast, other_passage, won_by_bo,
}
import ./gathering
import ./main { play }
import ./playing

with scenarios

fn has_met(name: Str) -> Text {
  "{name} has met this passage before, so someone else has to be the traveler."
}

// What the host is told when they name this traveler, or "" if that's accepted.
fn Friends.objection_to(self, traveler: TestClient) -> Text {
  @ann.send(@naming(traveler)) catch refusal { return refusal.message }
  ""
}

test "the first game's host, player and traveler may play it again, but none may be the traveler" {
  play(() => {
    (first, ed) = (won_by_bo(), joined("Ed"))
    bos = first.carved_again(first.bo, first.ann, first.cy)
    expect bos.objection_to(first.ann) == has_met("Ann")
    expect bos.objection_to(first.cy) == has_met("Cy")

    cys = first.carved_again(first.cy, first.bo, ed)
    expect cys.objection_to(first.bo) == has_met("Bo")
    cys.begin()
    expect cys.seen_by(first.bo).scene is :weathering(_, _)
    expect cys.seen_by(ed).scene is :approaching(_)
  })
}

test "that holds for every game with the passage, whichever of them it's carved from" {
  play(() => {
    (first, ed, flo, gus) = (won_by_bo(), joined("Ed"), joined("Flo"), joined("Gus"))
    second = first.carved_again(first.bo, flo, ed)
    second.begin()
    second.finish()

    third = second.carved_again(ed, first.cy, gus)
    expect third.objection_to(first.cy) == has_met("Cy") and third.objection_to(gus) == ""
    beside = first.carved_again(first.ann, ed, flo)
    expect beside.objection_to(ed) == has_met("Ed") and beside.objection_to(flo) == has_met("Flo")
  })
}

test "a game that's called off counts for its players once it has begun, and not for its traveler" {
  has_begun = each(false, true)
  play(() => {
    (first, ed, flo) = (won_by_bo(), joined("Ed"), joined("Flo"))
    second = first.carved_again(first.bo, flo, ed)
    if has_begun { second.begin() }
    first.bo.send(Server.gathering.call_off(second.code))
    kill()
    start([])

    third = first.carved_again(first.bo, flo, ed)
    expect third.objection_to(flo) == if has_begun { has_met("Flo") } else { "" }
    third.begin()
    expect third.seen_by(ed).scene is :approaching(_)
  })
}

test "a game can't begin with a traveler who has met the passage since they were named" {
  is_traveler_in_both = each(false, true)
  play(() => {
    (first, ed, flo) = (won_by_bo(), joined("Ed"), joined("Flo"))
    waiting = first.carved_again(first.bo, first.cy, ed)
    first.bo.send(waiting.naming(ed))
    if is_traveler_in_both {
      first.carved_again(first.ann, flo, ed).begin()
    } else {
      first.carved_again(first.ann, ed, flo).begin()
    }

    expect first.bo.send(waiting.beginning()) fails e and e.message == has_met("Ed")
  })
}

test "a traveler isn't shown the passage as another game's player until their own is finished" {
  play(() => {
    (first, ed, flo) = (won_by_bo(), joined("Ed"), joined("Flo"))
    journey = first.carved_again(first.bo, first.cy, ed)
    journey.begin()
    spoiler = first.carved_again(first.ann, ed, flo)
    first.ann.send(spoiler.naming(flo))
    for is_worn_down in [false, true] {
      if is_worn_down { journey.wear_down_to(first_six) }
      expect first.ann.send(spoiler.beginning()) fails e
        and e.message == "Ed is this passage's traveler in another game, and can't see it yet."
      expect spoiler.seen_by(ed).scene == :gathering(none)
    }

    ed.send(Server.playing.pick_mood(journey.code, :sorry))
    first.ann.send(spoiler.beginning())
    expect spoiler.seen_by(ed).scene is :weathering(_, _)
  })
}

test "if two games begin at once, and one's traveler plays in the other, only one begins" {
  play(() => {
    (first, ed, flo) = (won_by_bo(), joined("Ed"), joined("Flo"))
    (bos, anns) =
      (first.carved_again(first.bo, first.cy, ed), first.carved_again(first.ann, ed, flo))
    first.bo.send(bos.naming(ed))
    first.ann.send(anns.naming(flo))
    has_bos_begun = first_wins_race((first.bo, bos.beginning()), (first.ann, anns.beginning()))
    expect (if has_bos_begun { anns } else { bos }).seen_by(ed).scene == :gathering(none)
  })
}

test "anyone may travel once it's rewritten to other words, but not after a small change" {
  (text, objection) = each(
    (Text(other_passage), ""),
    (Text(kings_boast), has_met("Cy")),
    (kings_boast.replace("king", "queen").replace("Mara", "Tom"), has_met("Cy")),
  )
  play(() => {
    first = won_by_bo()
    second = first.carved_again(first.ann, first.bo, first.cy)
    _ = first.ann.send(second.rewriting(text))
    expect second.objection_to(first.cy) == objection
  })
}

// Ann, Bo and Cy finish a game with `first`. Ann carves it again, rewrites it and names Cy.
fn expect_cy_to_travel(may_travel: Bool, first: Text, rewrite: Text) {
  play(() => {
    friends = gathered().in_new_game(passage: Passage.of(first) else never)
    friends.begin()
    friends.finish()
    again = friends.carved_again(friends.ann, friends.bo, friends.cy)
    _ = again.ann.send(again.rewriting(rewrite))
    expect again.objection_to(again.cy) == if may_travel { "" } else { has_met("Cy") }
    if may_travel { again.ann.send(again.beginning()) }
  })
}

test "a rewrite that keeps 23 words is the same passage, whatever becomes of their apostrophes" {
  kept = """
    I'm sorry I didn't write. You're right, I wasn't kind, and I can't sleep.
    It's cold here and they won't let me leave.
    """
  old_ending = """
    Tell mother the roof needs mending before winter, and keep the old grey goat away from town.
    """
  new_ending = """
    Seven ships sailed north without paying for any good wine, so trust no ferryman who sings
    loudly.
    """
  retyped = kept.replace("'", each("'", "’", "ʼ", ""))
  expect_cy_to_travel(false, "{kept} {old_ending}", "{retyped} {new_ending}")
}

test "a passage in Turkish capitals is the same passage" {
  capitals = unicode.upper(in_turkish.replace("i", "İ"))
  expect capitals.starts_with("SİNİR KİR SIK")
  expect_cy_to_travel(false, in_turkish, capitals)
}

test "a rewrite that has only common words in common is a new passage" {
  note = """
    To the one who took my goat: I know your name and I know where you sleep. I was kind to you,
    and you laughed. Bring her home by the new moon and I will forgive all of it.
    """
  novel = """
    It was the best of times, it was the worst of times, it was the age of wisdom, it was the age
    of foolishness, it was the epoch of belief, it was the epoch of incredulity, it was the season
    of light
    """
  expect_cy_to_travel(true, note, novel)
}

test "twelve words in a row make a new passage, but thirteen or half of them don't" {
  (kept, may_travel) = each((12, true), (13, false), (20, false))
  words = passage.words_of(kings_boast)[..kept] + List.filled_by(40 - kept, i => "rock{i}")
  expect_cy_to_travel(may_travel, kings_boast, words.join(" "))
}

test "a hyphen inside a word keeps its two pairs, but a long dash makes other words" {
  (greatest, may_travel) = each(("great-est", false), ("great—est", true))
  kept = "I was the {greatest} king these mountains have ever known. I built ten"
  expect_cy_to_travel(may_travel, kings_boast, kept + " rock".repeat(20))
}

test "a passage that's typed into a new game is a new one, even for a traveler who knows it" {
  play(() => {
    typed = won_by_bo().in_new_game(passage: kings_boast)
    expect typed.objection_to(typed.cy) == ""
    typed.ann.send(typed.beginning())
  })
}

test "a pair of words counts as often as both passages have it" {
  (rewrite, may_travel) =
    each(("la ".repeat(29) + "di", false), ("la la " + "di ".repeat(30), true))
  expect_cy_to_travel(may_travel, "la ".repeat(30), rewrite)
}

test "a game that's rewritten back to the first words can't begin with a traveler who knows them" {
  play(() => {
    (first, ed) = (won_by_bo(), joined("Ed"))
    second = first.carved_again(first.bo, first.ann, ed)
    second.begin()
    second.finish()

    third = second.carved_again(ed, first.bo, first.cy)
    _ = ed.send(third.rewriting(other_passage))
    ed.send(third.naming(first.cy))
    _ = ed.send(third.rewriting(kings_boast))
    expect ed.send(third.beginning()) fails e and e.message == has_met("Cy")
  })
}

test "a game that was rewritten to other words has a passage of its own, with its own people" {
  play(() => {
    (first, ed) = (won_by_bo(), joined("Ed"))
    second = first.carved_again(first.ann, first.bo, ed)
    _ = first.ann.send(second.rewriting(other_passage))
    second.begin()
    second.finish()

    goats = second.carved_again(first.ann, ed, first.cy)
    expect goats.objection_to(ed) == has_met("Ed") and goats.objection_to(first.cy) == ""
    expect first.carved_again(first.ann, ed, first.cy).objection_to(ed) == ""
  })
}
