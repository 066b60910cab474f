// Once a turn has lasted for `limit`, the others may skip it, so that nobody holds a game up. In
// the same way, the traveler has `time_to_pick` from the move that leaves six words, and an
// expedition's next carver has `time_to_carve` from when it falls to them.
pub table Pace | limit: Duration | time_to_pick: Duration | time_to_carve: Duration | label: Str {
  together     | 2m              | 10m                    | 10m                     | "Together: 2 minutes a turn"
  slow         | 24h             | 72h                    | 72h                     | "Slowly: a day a turn"
}
