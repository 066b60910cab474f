// Who is in an expedition, and how far it has got. Each leg is a game, with rows of its own. Points
// aren't saved, since they follow from the legs that are finished.
import ../share/company { fewest_people, most_people }
import ../share/pace { Pace }
import ./game { Game }

// `since` is when it fell to the next carver. An expedition that's over stays between legs.
pub type Phase = in_play(code: Text) | between_legs(since: Moment)

pub data Expedition {
  pace: Pace,
  // The whole party, including those who have gone, in the order that they travel.
  rota: List<Text>,
  phase: Phase,
  gone: List<Text> = [],
  // The finished legs' codes, in order, and their travelers.
  finished_legs: List<Text> = [],
  traveled: List<Text> = [],
}
  where rota.size <= most_people
    and has_nobody_twice(rota)
    and has_nobody_twice(traveled)
    and (phase is :in_play(_) or not finished_legs.is_empty())

fn has_nobody_twice(ids: [Text]) -> Bool {
  claim result == ids.all_distinct(id => id)

  for i, id in ids {
    if ids[..i].has(id) { return false }
  }

  true
}

// An expedition sets out as its first leg begins.
pub fn Expedition.new(code: Text, first: Game) -> Expedition {
  traveler_id = first.traveler_id else panic("a game begins with a traveler")
  guests = first.players.filter(id => id != first.host_id)
  Expedition {
    pace: first.pace,
    rota: [traveler_id] + guests + [first.host_id],
    phase: :in_play(code),
  }
}

pub fn Expedition.remains(self, person_id: Str) -> Bool {
  @rota.has(person_id) and not @gone.has(person_id)
}

pub fn Expedition.remaining(self) -> List<Text> { @rota.filter(id => not @gone.has(id)) }

// The number of the leg that's in play, or else of the next.
pub fn Expedition.leg_number(self) -> Int { @finished_legs.size + 1 }

// `party` is the remaining members, in rota order.
pub data NextLeg {
  number: Int,
  party: List<Text>,
  carver_id: Text,
  traveler_id: Text,
  deadline: Moment,
}

// Everyone but the traveler, in the order that they take turns.
pub fn NextLeg.players(self) -> List<Text> {
  proved require @party.all_distinct(id => id) and @party.has(@traveler_id)

  // The saved rules' proofs see only these claims, so the first repeats the code.
  claim result == @party.filter(id => id != @traveler_id)
  claim result.size == @party.size - 1
  claim every id in result { result.count(other => other == id) == 1 }

  @party.filter(id => id != @traveler_id)
}

// There's none while a leg is in play, or once the expedition is over.
pub fn Expedition.next_leg(self) -> NextLeg? {
  spec left = @rota.filter(id => not @gone.has(id))
  claim (result is not none)
    == (@phase is :between_legs(_) and left.size >= 3 and any id in left { not @traveled.has(id) })

  // The traveler is the first who hasn't traveled, and the carver is just before them, or last.
  claim if result is some(next) {
    next.party == left and any at in 0..left.size {
      left[at] == next.traveler_id
        and not @traveled.has(left[at])
        and (every earlier in 0..at { @traveled.has(left[earlier]) })
        and next.carver_id == left[if at == 0 { left.size - 1 } else { at - 1 }]
    }
  }

  claim if result is some(next) and @phase is :between_legs(began) {
    next.deadline == began + if @pace is :together { 10m } else { 72h }
  }

  // Whatever the rota says, nobody reads their own passage, and nobody who has gone is called on.
  claim if result is some(next) {
    next.carver_id != next.traveler_id and @remains(next.carver_id) and @remains(next.traveler_id)
  }

  claim if result is some(next) {
    next.number == @leg_number() and next.party.all_distinct(id => id)
  }

  :between_legs(since) = @phase else return none
  party = @remaining()
  if party.size < fewest_people { return none }
  seat = try party.find_where(id => not @traveled.has(id))
  NextLeg {
    number: @leg_number(),
    carver_id: party[(seat + party.size - 1) % party.size],
    traveler_id: party[seat],
    party,
    deadline: since + @pace.time_to_carve,
  }
}

pub fn Expedition.is_over(self) -> Bool { @phase is :between_legs(_) and @next_leg() is none }

pub fn Expedition.finish_leg(edit self, traveler_id: Str, now: Moment) {
  :in_play(code) = copy @phase else panic("only a leg that's in play finishes")
  @finished_legs.push(code)
  @traveled.push(traveler_id)
  @phase = :between_legs(now)
}

// A later leg's host was its carver, so the carving passes on, and the next carver's time starts.
pub fn Expedition.call_off_leg(edit self, host_id: Str, now: Moment) {
  @phase = :between_legs(now)
  @gone.push(host_id)
}

// A member leaves between legs, or is left behind. The carving only passes to someone else when its
// carver goes, so only that restarts the clock.
pub fn Expedition.lose_member(edit self, member_id: Str, now: Moment) {
  if @next_leg()?.carver_id == member_id { @phase = :between_legs(now) }
  @gone.push(member_id)
}
