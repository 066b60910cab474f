// How an expedition and its legs may change.
import server/saved_state { Tx }
import ../expedition { Expedition }
import ../game { Game, Leg }
import ../state { State }

pub fn check(before: State, after: State, edit tx: Tx) {
  has_fair_party = after.games.all_changes(before.games, (_, was, row) => {
    (none, some(game)) = (was, row) else return true
    has_only_members_and_new_traveler(game, before.expedition_of(game))
  })

  kept_fair_party = tx.keeps_rule(
    "a later leg has only remaining members, and a traveler who hasn't traveled",
    has_fair_party,
  )
  proved require kept_fair_party

  follows_rota = after.games.all_changes(before.games, (code, was, row) => {
    (none, some(game)) = (was, row) else return true
    is_the_next_leg(code, game, before.expedition_of(game), after.expedition_of(game))
  })

  kept_rota = tx.keeps_rule("a new leg is the one that the rota calls for", follows_rota)
  proved require kept_rota

  stays_over =
    after.expeditions.all_old_rows(before.expeditions, expedition => not expedition.is_over())
  kept_over = tx.keeps_rule("an expedition that's over never changes", stays_over)
  proved require kept_over

  keeps_up_with_legs = after.games.all_changes(before.games, (code, row, game) => {
    was = row else return true
    keeps_up_with_leg(code, was, game, before.expedition_of(was), after.expedition_of(was), tx.now)
  })

  kept_up_with_legs = tx.keeps_rule("an expedition keeps up with its legs", keeps_up_with_legs)
  proved require kept_up_with_legs

  changes_with_cause = after.expeditions.all_changes(before.expeditions, (code, was, row) => {
    leg = leg_in_play(was, row) else return loses_one_fairly(was, row, tx.user_id, tx.now)
    has_begun_or_ended(code, before.games.get(leg), after.games.get(leg))
  })

  kept_cause = tx.keeps_rule(
    "an expedition changes only with a leg, or when a member leaves or is late to carve",
    changes_with_cause,
  )
  proved require kept_cause

  notes_call_offs = after.games.all_changes(before.games, (code, was, game) => {
    is_noted_if_called_off(after, code, was, game)
  })

  notes_only_call_offs = after.called_off_legs.all_changes(
    before.called_off_legs,
    (code, _, note) => is_note_of_leg_just_called_off(before, after, code, note),
  )
  kept_call_off_notes = tx.keeps_rule(
    "a leg that's called off still leads to its expedition",
    notes_call_offs and notes_only_call_offs,
  )
  proved require kept_call_off_notes
}

// This says what mustn't happen to anyone in a new leg, and doesn't ask the rota.
fn has_only_members_and_new_traveler(game: Game, expedition: Expedition?) -> Bool {
  if not game.is_later_leg() { return true }
  (some(party), some(traveler_id)) = (expedition, game.traveler_id) else return false
  game.everyone().all(id => party.rota.has(id) and not party.gone.has(id))
    and traveler_id != game.host_id
    and not party.traveled.has(traveler_id)
}

// This covers a game that has just been added. `before` and `after` are its expedition.
fn is_the_next_leg(code: Text, game: Game, before: Expedition?, after: Expedition?) -> Bool {
  if not game.is_later_leg() {
    return game.leg is none or game.leg == Leg { expedition: code, number: 1 }
  }

  was = before else return false
  next = was.next_leg() else return false
  game.leg?.number == next.number
    and game.pace == was.pace
    and game.host_id == next.carver_id
    and game.traveler_id == next.traveler_id
    and game.players == next.party.filter(id => id != next.traveler_id)
    and after == Expedition { ..was, phase: :in_play(code) }
}

// This covers a leg that has just changed. `before` and `after` are its expedition.
fn keeps_up_with_leg(
  code: Text,
  was: Game,
  changed: Game?,
  before: Expedition?,
  after: Expedition?,
  now: Moment,
) -> Bool {
  if was.leg is none { return true }
  if not was.has_begun() {
    return changed?.has_begun() != true or (before is none and sets_out(code, changed, after))
  }

  if changed?.is_finished() == false { return true }
  party = before else return false
  if party.phase != :in_play(code) { return false }
  if changed is not none { return counts_leg(code, was, party, after, now) }

  // It was called off.
  if party.finished_legs.is_empty() { return after is none }
  after == Expedition { ..party, phase: :between_legs(now), gone: party.gone + [was.host_id] }
}

fn sets_out(code: Text, first_leg: Game?, expedition: Expedition?) -> Bool {
  (some(first), some(party)) = (first_leg, expedition) else return false
  traveler_id = first.traveler_id else return false
  party.rota == [traveler_id] + first.players.filter(id => id != first.host_id) + [first.host_id]
    and party.pace == first.pace
    and party.phase == :in_play(code)
    and party.gone.is_empty()
    and party.finished_legs.is_empty()
    and party.traveled.is_empty()
}

fn counts_leg(code: Text, leg: Game, was: Expedition, after: Expedition?, now: Moment) -> Bool {
  (some(traveler_id), some(party)) = (leg.traveler_id, after) else return false
  (party.pace, party.rota, party.gone) == (was.pace, was.rota, was.gone)
    and party.phase == :between_legs(now)
    and party.finished_legs == was.finished_legs + [code]
    and party.traveled == was.traveled + [traveler_id]
}

// The leg that an expedition is playing, or else the one that it's about to.
fn leg_in_play(before: Expedition?, after: Expedition?) -> Text? {
  if before?.phase is some(:in_play(code)) { return code }
  if after?.phase is some(:in_play(code)) { code } else { none }
}

// Whether one of an expedition's legs has just begun, finished or been called off. The rules above
// then say what becomes of the expedition.
fn has_begun_or_ended(expedition_code: Text, before: Game?, after: Game?) -> Bool {
  is_in_play(expedition_code, before) != is_in_play(expedition_code, after)
}

fn is_in_play(expedition_code: Text, row: Game?) -> Bool {
  row is some(game)
    and game.leg?.expedition == expedition_code
    and game.stage is :weathering(_) | :reading
}

// This covers a change from one time between legs to the next.
fn loses_one_fairly(before: Expedition?, after: Expedition?, user_id: Str, now: Moment) -> Bool {
  (some(was), some(party)) = (before, after) else return false
  (some(next), some(leaver_id)) = (was.next_leg(), party.gone.last()) else return false
  is_carver = leaver_id == next.carver_id
  was.remains(user_id)
    and (leaver_id == user_id or (is_carver and now >= next.deadline))
    and party == Expedition {
      ..was,
      gone: was.gone + [leaver_id],
      phase: if is_carver { :between_legs(now) } else { was.phase },
    }
}

// Here `db` is as the change leaves it. A first leg takes its expedition with it, and needs no
// note.
fn is_noted_if_called_off(db: State, code: Text, before: Game?, after: Game?) -> Bool {
  (some(deleted), none) = (before, after) else return true
  if not deleted.has_begun() or db.expedition_of(deleted) is none { return true }
  db.called_off_legs.get(code) == deleted.leg?.expedition
}

// `note` is the expedition's code. It's none if the note has been removed, which is never allowed.
fn is_note_of_leg_just_called_off(before: State, after: State, code: Text, note: Text?) -> Bool {
  note is not none and before.games.get(code)?.leg?.expedition == note and not after.games.has(code)
}
