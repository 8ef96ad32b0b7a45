test "any number of players each get one place at the table, in order" {
  seats = List.filled_by(each(0..=30), number => Seat {
    id: "{number}",
    name: "Player {number}",
    bounty: 100,
    banked: 0,
    reward: 50,
    knockouts: 0,
    out_by: none,
    place: none,
    is_me: false,
    is_most_wanted: false,
  })

  expect sides_of(seats).flat_map(side => side) == seats
}
