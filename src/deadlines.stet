// Whose time is up, by the server's clock. The server runs a query that takes `now` every two
// seconds for each page that shows it, so this is kept apart from the rest of a game's screen.
import server/backend { Now, User }
import ./access
import ./expedition { NextLeg }
import ./rules/ending_rules
import ./state { State }

// A turn has its number, so that a page can't take the answer to be about the next one.
pub type Overdue = nothing | turn(number: Int) | pick

export query overdue(user: User, db: State, now: Now, code: Text) -> Overdue {
  // Everyone in a game is told from the moment that the time is up, and not before.
  claim succeeds == (db.games.row(code) is some(row) and row.includes(user.id))
  claim if succeeds and db.games.row(code) is some(row) {
    result == match row.stage {
      :weathering(turn) if now >= turn.began_at + row.pace.limit => :turn(turn.number)
      :reading if ending_rules.has_had_time_to_pick(row, now) => :pick
      else => :nothing
    }
  }

  game = access.game(db, user.id, code)
  match game.stage {
    :weathering(turn) if now >= game.deadline(turn) => :turn(turn.number)
    :reading if game.is_pick_overdue(now) => :pick
    else => :nothing
  }
}

// Gives an expedition's next leg, if its carver's time is up.
export query overdue_leg(user: User, db: State, now: Now, code: Text) -> NextLeg? {
  claim succeeds == (db.expeditions.row(code) is some(row) and row.rota.has(user.id))
  claim if succeeds and db.expeditions.row(code) is some(row) {
    result
      == if row.next_leg() is some(due) and now >= due.deadline { row.next_leg() } else { none }
  }

  next = try access.expedition(db, user.id, code).next_leg()
  if now >= next.deadline { next } else { none }
}
