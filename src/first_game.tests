// The example in README.md, step by step. If this has to change, so does the example.
import test_tabs { BrowserTab, css, open_tab }
import server/scenarios { wait }
import ./account { join_by_form }
import ./friends { on_the_rock }
import ./main { play }

with scenarios, test_tabs

const thirty_words = """
  I was the greatest king these mountains have ever known.
  I built ten towers and I loved only you, Mara.
  I wait here still, so come home when snow melts.
  """

fn in_own_profile(name: Str) -> BrowserTab {
  tab = open_tab("/", browser: name)
  join_by_form(tab, name)
  tab
}

test "three newcomers play README.md's first game to its end" {
  set_time_limit(5m)
  play(() => {
    [ann, bo, cy] = ["Ann", "Bo", "Cy"].map(name => in_own_profile(name)) else never
    ann.click("Carve a passage")
    ann.type("Passage", thirty_words)
    ann.click("Carve it")
    for guest in [bo, cy] {
      guest.type("Game code", ann.texts(css(".code"))[0])
      guest.click("Join")
    }

    wait(1s)
    ann.click("Make Cy the traveler")
    ann.click("Deal the moods and begin")
    for position, word in thirty_words.words().list() {
      if [15, 16, 17, 18, 25, 26].has(position) { continue }
      wait(1s)
      expect on_the_rock(cy) == ""
      mover = if ann.screen().contains("It's your turn") { ann } else { bo }
      mover.click("{word} (word {position + 1})")
      mover.click(css(".reads button"))
    }

    wait(1s)
    expect on_the_rock(cy) == "I loved only you come home"
    cy.click("Lovesick")
    cy.click("Declare it lovesick")
    wait(1s)
    for tab in [ann, bo, cy] {
      expect tab.is_visible("Cy found it lovesick.") and tab.count(css(".person .badge")) == 2
      expect tab.is_visible("Pause")
    }
  })
}
