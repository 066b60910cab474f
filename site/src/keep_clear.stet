// A move can't be undone, so its button stays off the chosen word, and out from under a finger
// that's about to tap again. All the measuring that this takes is here.
import page { Rect }
import ./face

// `spot` is where in the window the word was when it was tapped.
pub data Tap { position: Int, spot: Rect? }

pub fn tap_on(position: Int) -> Tap { Tap { position, spot: face.box_of_word(position) } }

// The thirds of the window, in the order that they're preferred.
pub table Perch | third: Int {
  foot          | 2
  top           | 0
  middle        | 1
}

// Draws `card`, which has the button for a move, and which `selector` finds. If the card is in the
// way of `tap`, it's given a perch for the button to float on. `tap` is none while there's no move
// to make.
pub view KeptClear(tap: Tap?, selector: Str, card: view(Perch?)) {
  var perch: Perch? = none
  live position = tap?.position

  // The page may have scrolled since the tap, or shifted as the turn came.
  task keep_clear {
    run while @position is not none
    restart on @position

    @perch = none
    loop {
      await next_draw()
      (some(cover), some(word), some(spot)) = (
        page.rect(if @perch is none { selector } else { "{selector} button" }),
        face.box_of_word(@position else return),
        tap?.spot,
      ) else return

      if is_near(cover, word) or is_near(cover, spot) {
        @perch = perch_away_from(word, spot, Window.size().1)
      }

      await Window.wait_for(["scroll", "resize"])
    }
  }

  card(@perch)
}

// A phone gives a tap that just misses a button to that button.
const margin = 16.0

fn is_near(a: Rect, b: Rect) -> Bool {
  a.y < b.y + b.height + margin and b.y < a.y + a.height + margin
}

// Two things can't take up all three thirds.
fn perch_away_from(a: Rect, b: Rect, window_height: Int) -> Perch {
  taken = [a, b].map(it => (3.0 * (it.y + it.height / 2.0) / F64(window_height)).floor())
  Perch.all.first_where(perch => not taken.has(F64(perch.third))) else panic("a third is free")
}
