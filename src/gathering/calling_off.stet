// Deleting a game before six words remain.
part of gathering

export mutation call_off(edit db: State, edit tx: Tx, code: Text) {
  // The host can call a game off until six words remain.
  claim succeeds
    == ((old db).games.row(code) is some(row)
      and row.host_id == tx.user_id
      and row.stage is :gathering | :weathering(_))

  game = access.game_for(db, tx.user_id, code, :call_off)
  if game.leg is some(leg) and game.has_begun() {
    legs.note_called_off(edit db, code, leg, game.host_id, tx.now)
  }

  db.games.remove(code)
  db.stones.remove(code)
  db.deals.remove(code)
}
