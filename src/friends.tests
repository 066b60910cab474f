// What the scenes share: a passage, and some friends to play with it.
import test_tabs { BrowserTab, css }
import ../share/passage { Passage }

// It has forty words. "I" is at 0, 10, 15, 20 and 30.
pub const kings_boast: Passage = """
  I was the greatest king these mountains have ever known.
  I built ten towers and I loved only you, Mara.
  I am sorry for the long winter and the wolves.
  I wait here still, so come home when snow melts.
  """

pub const other_passage: Passage = """
  Nobody warned us about goats who steal bread at midnight.
  Our brave captain wept, then blamed his own poor mother.
  Seven ships sailed away without paying for any good wine.
  Trust no ferryman, keep dry socks, never sing before breakfast.
  """

// The words that a page shows as surviving.
pub fn on_the_rock(tab: BrowserTab) -> Text { tab.texts(css(".word:not(.gone)")).join(" ") }
