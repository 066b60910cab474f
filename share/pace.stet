// Once a turn has lasted for `limit`, the others may skip it, so that nobody holds a game up.
pub table Pace | limit: Duration | label: Str {
  together     | 2m              | "Together: 2 minutes a turn"
  slow         | 24h             | "Slowly: a day a turn"
}
