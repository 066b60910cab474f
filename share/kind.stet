// What a host sets out to play. An expedition is a run of games, in which everyone travels once.
pub table Kind | label: Str      | hint: Str {
  single       | "A single game" | "One friend is the traveler."
  expedition   | "An expedition" | "Everyone travels once, with one score. Nobody joins later."
}
