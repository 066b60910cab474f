// An expedition as one of its party sees it.
import fields { Fields }
import server/backend { User }
import ./access
import ./account
import ./expedition { Expedition, NextLeg }
import ./state { State }

pub data Standing { key id: Text, name: Text, is_you: Bool, is_gone: Bool, points: Int }

pub Standing is Fields

// Someone who has left isn't sent the code of the leg in play.
pub type Outlook =
  | in_play(number: Int, code: Text?)
  | between_legs(NextLeg)
  | over(winners: List<Standing>)

pub data ExpeditionView { code: Text, standings: List<Standing>, outlook: Outlook }

export query show(user: User, db: State, code: Text) -> ExpeditionView {
  claim succeeds == (db.expeditions.row(code) is some(row) and row.rota.has(user.id))

  // The standings have the whole party, each with the points of the finished legs.
  claim if succeeds and db.expeditions.row(code) is some(row) {
    result.standings.size == row.rota.size
      and (every id in row.rota {
        any it in result.standings { it.id == id }
      })
      and every it in result.standings {
        it.is_gone == row.gone.has(it.id)
          and it.points == row.finished_legs.sum(leg_code => points_in(db, leg_code, it.id))
      }
  }

  // The highest are first.
  claim if succeeds {
    every i in 1..result.standings.size {
      result.standings[i - 1].points >= result.standings[i].points
    }
  }

  // Winners are named just when it's over.
  claim if succeeds {
    (result.outlook is :over(_)) == db.expeditions.row(code)?.is_over()
  }

  claim if succeeds and result.outlook is :over(named) { are_the_winners(named, result.standings) }

  expedition = access.expedition(db, user.id, code)

  // The sort is stable, so ties stay in rota order.
  standings = expedition.rota
    .map(id => Standing {
      id,
      name: account.name_of(db, id),
      is_you: id == user.id,
      is_gone: expedition.gone.has(id),
      points: expedition.finished_legs.sum(leg => points(db, user.id, code, leg, id)),
    })
    .sorted_by(standing => -standing.points)

  ExpeditionView { code, outlook: outlook(expedition, user.id, standings), standings }
}

spec fn points_in(db: State, code: Text, member_id: Text) -> Int {
  if db.winner(code) == member_id { return 2 }
  if db.winner(code) is not none and db.games.row(code)?.traveler_id == member_id { 1 } else { 0 }
}

fn points(db: State, viewer_id: Str, code: Str, leg_code: Str, member_id: Str) -> Int {
  winner_id = access.winner_of_leg(db, viewer_id, code, leg_code) else return 0
  if winner_id == member_id { return 2 }
  if db.games.get(leg_code)?.traveler_id == member_id { 1 } else { 0 }
}

fn outlook(expedition: Expedition, user_id: Str, standings: [Standing]) -> Outlook {
  if expedition.phase is :in_play(code) {
    return :in_play(expedition.leg_number(), if expedition.remains(user_id) { code } else { none })
  }

  if expedition.next_leg() is some(next) { :between_legs(next) } else { :over(winners(standings)) }
}

fn winners(standings: [Standing]) -> List<Standing> {
  claim are_the_winners(result, standings)

  contenders = standings.filter(it => not it.is_gone and it.points > 0)
  contenders.filter(it => contenders.all(other => other.points <= it.points))
}

// They're everyone who remains, has scored, and has been outscored by nobody who remains.
spec fn are_the_winners(named: [Standing], standings: [Standing]) -> Bool {
  every it: Standing {
    named.has(it)
      == (standings.has(it)
        and not it.is_gone
        and it.points > 0
        and every other in standings { other.is_gone or other.points <= it.points })
  }
}
