// Passages for a host who'd rather not write one. They're put together at random, so a traveler who
// has read this file still doesn't know theirs.

// Each has ten words, and can be bent toward more than one mood.
const openings: List<Text> = [
  "I was the greatest king these mountains have ever known.",
  "Stranger, beware, for I have lost everything I once loved.",
  "We came here young, proud, hungry and far from home.",
  "Here lies my heart, which you stole and never returned.",
  "Forgive me, mother, but I have done something wonderful again.",
  "Nobody believed that I could climb so high without you.",
  "Thank the gods, our long and foolish war is over.",
  "My dear brother has the crown that should be mine.",
]

const middles: List<Text> = [
  "I built ten golden towers and still could not sleep.",
  "Something follows us at night, and it knows my name.",
  "You promised me forever, then ran off with my goat.",
  "They say the fire was my fault, and perhaps so.",
  "I miss warm bread, old friends and your terrible singing.",
  "Why does she smile at him and never at me?",
  "We hid the treasure where only a fool would look.",
  "Your kindness saved me when all my strength was gone.",
  "Curse the liar who sold us this cold, miserable hill.",
  "I am not afraid of wolves, only of being forgotten.",
  "Someone has been drinking my wine and laughing about it.",
  "Every road is too long and my bones are tired.",
]

const endings: List<Text> = [
  "I wait here still, so come home when snow melts.",
  "Trust no one, tell them nothing, and please remember me.",
  "Tomorrow the sun will rise and we shall try again.",
  "I am sorry, but I would do it all twice.",
  "Let me rest now, my love, for I have won.",
  "If you find this, run, and do not look back.",
  "One day you will all wish you had thanked me.",
  "Kiss me or kill me, but never leave me alone.",
]

pub fn suggest() -> Text {
  var unused = copy middles
  first = unused.remove(Random.below(unused.size))
  [one_of(openings), first, one_of(unused), one_of(endings)].join(" ")
}

fn one_of(lines: [Text]) -> Text { lines[Random.below(lines.size)] }

test "every line has ten words, so a suggestion has forty" {
  for line in openings + middles + endings { expect line.words().list().size == 10 }
}
