const noon = Moment.epoch() + 12h

// The first leg has just finished. Ann hosted it, and Cy was its traveler.
fn after_first_leg(guests: List<Text>, pace: Pace = :together) -> Expedition {
  var expedition = Expedition("A", Game {
    place: "Raven Pass",
    pace,
    host_id: "ann",
    players: ["ann"] + guests,
    traveler_id: "cy",
    carved_at: Moment.epoch(),
  })

  expedition.finish_leg("cy", noon)
  expedition
}

fn outlook(expedition: Expedition) -> Text {
  next = expedition.next_leg() else return if expedition.is_over() { "over" } else { "in play" }
  "{next.number}: {next.carver_id} for {next.traveler_id}"
}

fn play_next(edit expedition: Expedition, now: Moment) {
  next = expedition.next_leg() else panic("there's no next leg")
  expedition.phase = :in_play("leg {next.number}")
  expect outlook(expedition) == "in play"
  expedition.finish_leg(next.traveler_id, now)
}

test "the rota is the traveler, the other players and the host, and each carves for the next" {
  var expedition = after_first_leg(["bo", "di"])
  expect expedition.rota == ["cy", "bo", "di", "ann"]
  for expected in ["2: cy for bo", "3: bo for di", "4: di for ann"] {
    expect outlook(expedition) == expected
    play_next(edit expedition, noon)
  }

  expect outlook(expedition) == "over" and expedition.traveled == expedition.rota
}

test "the rota passes over whoever has gone, and only a new carver gets a new deadline" {
  (pace, limit) = each((Pace.together, 10m), (Pace.slow, 72h))
  (leaver, expected, since) = each(
    ("bo", "2: cy for di", noon),
    ("ann", "2: cy for bo", noon),
    ("cy", "2: ann for bo", noon + 1m),
  )
  var expedition = after_first_leg(["bo", "di"], pace)
  expedition.lose_member(leaver, noon + 1m)
  expect outlook(expedition) == expected and expedition.next_leg()?.deadline == since + limit
}

test "it's over with fewer than three, or when the last who hasn't traveled goes" {
  var three = after_first_leg(["bo"])
  three.lose_member(each("ann", "bo", "cy"), noon)
  expect outlook(three) == "over"

  var four = after_first_leg(["bo", "di"])
  for _ in 0..2 { play_next(edit four, noon) }
  four.lose_member("ann", noon)
  expect outlook(four) == "over"
}

// The rules as they'd be followed on paper, by walking a finger along the rota.
data Member { id: Text, is_gone: Bool = false, has_traveled: Bool = false }

fn carver_and_traveler(paper: [Member]) -> (Int, Int)? {
  if paper.count(it => not it.is_gone) < 3 { return none }
  traveler = try paper.find_where(it => not it.is_gone and not it.has_traveled)
  var carver = traveler
  loop {
    carver = if carver == 0 { paper.size - 1 } else { carver - 1 }
    if not paper[carver].is_gone { return (carver, traveler) }
  }
}

type Event = leg_played | leg_called_off | leaves(u8)

test "any run of legs, call-offs and leavings goes as it would on paper" (events: List<Event>) {
  guests = List.filled_by(each(1..8), i => "guest {i}")
  var expedition = after_first_leg(guests), now = noon, since = noon
  var paper = (["cy"] + guests + ["ann"]).map(id => Member { id, has_traveled: id == "cy" })
  for event in events {
    (carver, traveler) = carver_and_traveler(paper) else break
    now += 1m
    match event {
      :leg_played => {
        play_next(edit expedition, now)
        paper[traveler].has_traveled = true
      }
      :leg_called_off => {
        expedition.phase = :in_play("called off")
        expedition.call_off_leg(paper[carver].id, now)
        paper[carver].is_gone = true
      }
      :leaves(who) => {
        edit leaver = paper[Int(who) % expedition.rota.size]
        if not leaver.is_gone { expedition.lose_member(leaver.id, now) }
        leaver.is_gone = true
      }
    }

    due = carver_and_traveler(paper)
    if due?.0 != carver { since = now }
    expect expedition.is_over() == (due is none)
    expect expedition.next_leg() == due.map(((next_carver, next_traveler)) => NextLeg {
      number: paper.count(it => it.has_traveled) + 1,
      party: paper.filter(it => not it.is_gone).map(it => it.id),
      carver_id: paper[next_carver].id,
      traveler_id: paper[next_traveler].id,
      deadline: since + 10m,
    })
  }
}
