// Deleting a game before six words remain.
part of gathering

export mutation call_off(edit db: State, edit tx: Tx, code: Text) {
  // The host can call a game off until six words remain.
  claim succeeds
    == ((old db).games.row(code) is some(row)
      and row.host_id == tx.user_id
      and row.stage is :gathering | :weathering(_))

  game = access.game_for(db, tx.user_id, code, :call_off)
  if game.leg is some(leg) and game.has_begun() {
    var expedition = db.expedition_during(code, leg)
    if expedition.finished_legs.is_empty() {
      db.expeditions.remove(leg.expedition)
    } else {
      expedition.go_on_without(game.host_id, tx.now)
      db.expeditions.put(leg.expedition, expedition)
      db.called_off_legs.put(code, leg.expedition)
    }
  }

  db.games.remove(code)
  db.stones.remove(code)
  db.deals.remove(code)
}
