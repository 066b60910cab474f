// Where a button can go so that it isn't over a word, or under a finger that's about to tap again.
import page { Rect }

// The thirds of the window, in the order that they're preferred.
pub table Perch | third: Int {
  foot          | 2
  top           | 0
  middle        | 1
}

// A phone gives a tap that just misses a button to that button.
const margin = 16.0

pub fn is_near(a: Rect, b: Rect) -> Bool {
  a.y < b.y + b.height + margin and b.y < a.y + a.height + margin
}

// Two things can't take up all three thirds.
pub fn perch_away_from(a: Rect, b: Rect, window_height: Int) -> Perch {
  taken = [a, b].map(it => (3.0 * (it.y + it.height / 2.0) / F64(window_height)).floor())
  Perch.all.first_where(perch => not taken.has(F64(perch.third))) else panic("a third is free")
}
