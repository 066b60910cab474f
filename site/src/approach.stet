// What the traveler sees while the others play. Each word that goes takes them a step up the trail.
import ../../src/game_view { GameView, ShownTurn }
import ./standings { Standings }
import ./turns { Turns }

// The trail's bends, in the picture's coordinates.
const trail: List<(Int, Int)> = [
  (60, 496), (230, 474), (400, 452), (350, 414), (560, 388), (520, 360), (670, 336),
]

pub view Approach(game: GameView, turn: ShownTurn) {
  live at = place_on_trail(turn.words_gone, turn.words_gone + turn.words_to_go)

  <div class="with-aside">
    <svg
      class="valley"
      viewBox="0 0 900 520"
      role="img"
      aria-label="You, on the trail to the mountain"
    >
      for i in 1..trail.size {
        <line x1={trail[i - 1].0} y1={trail[i - 1].1} x2={trail[i].0} y2={trail[i].1}/>
      }
      <g id="walker" transform="translate({@at.0} {@at.1})">
        <path class="limbs" d="M-3-16-7 0M4-16 7 0M19-48 16 0M4-34 18-29"/>
        <path class="cloak" d="M-5-43H5L12-13H-14Z"/>
        <circle cx="0" cy="-48" r="6"/>
        <path class="hat" d="M-13-50 0-61 13-50Z"/>
      </g>
    </svg>
    <aside class="stack"><Turns game={game} turn={turn}/><Standings game={game}/></aside>
  </div>
}

fn place_on_trail(steps: Int, total: Int) -> (Int, Int) {
  require 0 <= steps < total

  distance = steps * (trail.size - 1)
  (from, to) = (trail[distance / total], trail[distance / total + 1])
  part = distance % total
  (from.0 + (to.0 - from.0) * part / total, from.1 + (to.1 - from.1) * part / total)
}
