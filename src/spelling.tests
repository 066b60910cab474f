// The rock is in capitals, which can make two words look alike, so the traveler is also shown how
// they were spelled.
import test_tabs { BrowserTab, css }
import server/scenarios { wait }
import ../share/passage { Passage }
import ./friends { first_seven, gathered, in_turkish }
import ./main { play }
import ./party { after_first_leg }

with scenarios, test_tabs

fn off_the_rock(tab: BrowserTab) -> List<Text> { tab.texts(css("main p:not(.carved, .carved *)")) }

test "the traveler is shown six Turkish words as they were carved, and none while there are seven" {
  play(() => {
    friends = gathered().in_new_game(passage: in_turkish)
    friends.begin()
    friends.wear_down_to(first_seven)
    tab = friends.tab_of(friends.cy)
    expect tab.is_visible("1 turn to go") and not tab.received_text().contains("sinir")

    friends.weather(6)
    wait(1s)
    expect off_the_rock(tab).has("sinir kir sık sınır kır bitti")
    expect tab.is_disabled("Choose a mood above")
  })
}

// Capitals would confuse each of these with another, or don't apply to it.
const look_alikes: List<Text> = [
  "sinir", "sınır", "İzmir", "Maße", "Masse", "Polish", "polish", "US", "us", "ﬁn", "fin", "ς", "σ",
  "don't", "אחת", "1,000",
]

test "whichever six words survive, the traveler is shown their spelling" (choices: [u8; 6]) {
  survivors = choices.map(choice => look_alikes[Int(choice) % look_alikes.size])
  text = Passage.of("rock ".repeat(24) + survivors.join(", ")) else never
  play(() => {
    party = after_first_leg()
    leg = party.who("Cy").send(party.carving(text))
    party.wear_down(leg)
    expect off_the_rock(party.tab_of("Bo", leg)).has(survivors.join(" "))
  })
}
