// How a scene fixes what the server draws next. Only this file knows the order of the draws.

// The next place that's drawn is "Raven Pass".
pub fn fix_place() {
  for _ in 0..2 { Random.below.answer_next(0) }
}

// In the next game to begin, the player in `seat` is dealt `mood`, and the rest of the deck is in
// the list's order. `lot` decides who goes first.
pub fn fix_deal(seat: Int = 0, mood: Mood = :boastful, lot: Int = 0) {
  // The shuffle asks where each mood goes in the deck so far.
  for bottom, next in Mood.all {
    Random.below.answer_next(if next == mood { seat } else { bottom })
  }

  Random.below.answer_next(lot)
}

// A later leg's place is drawn before its deal.
pub fn fix_leg(seat: Int = 0, mood: Mood = :boastful, lot: Int = 0) {
  fix_place()
  fix_deal(seat, mood, lot)
}

test "the draws come out as they were fixed" {
  fix_leg(seat: 1, mood: :weary, lot: 839)
  expect new_place() == "Raven Pass"
  expect shuffled_moods()[..3] == [Mood.boastful, :weary, :sorry]
  expect draw_lot() == 839
}
