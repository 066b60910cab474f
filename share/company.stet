// How many people a game has, counting the host and the traveler.

// It takes two players to pull in different directions.
pub const fewest_people = 3

// With more, a player might get only two turns.
pub const most_people = 9
