// What a game keeps at every stage: its name, its terms and the count of its turns.
import server/saved_state { Tx }
import ../game { Game }
import ../state { State }

pub fn check(before: State, after: State, edit tx: Tx) {
  // Everyone in a game is sent its row, so a field that could be given any value could carry a
  // secret to the traveler.
  keeps_terms_and_count = after.games.all_changes(before.games, (_, was, game) => {
    keeps_name_and_terms(was, game) and has_true_turn_number_and_end_time(was, game, tx.now)
  })

  kept_terms_and_count = tx.keeps_rule(
    "a game keeps its name and its terms, and counts its turns truly",
    keeps_terms_and_count,
  )
  proved require kept_terms_and_count
}

// A host who could quicken the pace could skip a turn that wasn't late.
fn keeps_name_and_terms(before: Game?, after: Game?) -> Bool {
  (some(was), some(game)) = (before, after) else return true
  (game.place, game.carved_at, game.follows) == (was.place, was.carved_at, was.follows)
    and game.leg == was.leg
    and game.carved_from == was.carved_from
    and (was.stage is :gathering or (game.pace == was.pace and game.sent_away == was.sent_away))
}

fn has_true_turn_number_and_end_time(before: Game?, after: Game?, now: Moment) -> Bool {
  game = after else return true
  was = before else return if game.stage is :weathering(first) { first.number == 1 } else { true }
  match (was.stage, game.stage) {
    (:gathering, :weathering(first)) => first.number == 1
    (:weathering(last), :weathering(next)) => next == last or next.number == last.number + 1
    (:reading, :finished(_, at)) => at == now
    else => true
  }
}
