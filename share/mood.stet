// The full list, which the players are dealt from and the traveler picks from. It's longer than any
// game needs, so there are always moods that nobody holds.
pub table Mood | label: Str    | hint: Str {
  boastful     | "Boastful"    | "Look on my works"
  sorry        | "Sorry"       | "It was my fault"
  lovesick     | "Lovesick"    | "I think only of you"
  furious      | "Furious"     | "You'll pay for this"
  fearful      | "Fearful"     | "Something is coming"
  hopeful      | "Hopeful"     | "Better days are ahead"
  homesick     | "Homesick"    | "I wish I were back"
  suspicious   | "Suspicious"  | "Trust nobody"
  grateful     | "Grateful"    | "I owe you everything"
  weary        | "Weary"       | "Just let me rest"
  jealous      | "Jealous"     | "That should be mine"
  mischievous  | "Mischievous" | "Guess what I did"
}

pub fn are_all_different(moods: [Mood]) -> Bool {
  claim result == (every i in 0..moods.size {
    every j in 0..i { moods[i] != moods[j] }
  })

  for i, mood in moods {
    if moods[..i].has(mood) { return false }
  }

  true
}
