// The other rules are tested beside the files that state them, in src/rules.
import ./friends { other_passage }
import ./rules/breaking { broken, gathering, set_stage, turn_of, weathering }

test "only staff can set someone else's name" {
  expect broken(State {}, "ann", db => db.names.put("ann", "Ann")) == ""
  expect broken(State {}, "bo", db => db.names.put("ann", "Ann")) != ""
  expect broken(State {}, "bo", Role.staff.rank(), db => db.names.put("ann", "Ann")) == ""
}

test "a stone and a deal belong to their game, and go when it does" {
  rule = "a stone and a deal belong to their game, and go when it does"
  expect broken(
    gathering(),
    "ann",
    db => db.stones.put("A", Private("ann", Inscription(other_passage))),
  ) == rule
  expect broken(gathering(), "ann", db => {
    set_stage(edit db, turn_of("bo", 1))
    db.deals.put("A", Private("ann", [:sorry, :weary]))
  }) == rule

  left_behind = each("nothing", "stone", "deal")
  expect broken(weathering(), "ann", db => {
    db.games.remove("A")
    if left_behind != "stone" { db.stones.remove("A") }
    if left_behind != "deal" { db.deals.remove("A") }
  }) == if left_behind == "nothing" { "" } else { rule }
}
