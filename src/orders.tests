test "an order has a line for each party" {
  order = Order([
    Party { guests: :nuns, size: 6, dish: :soup },
    Party { guests: :scouts, size: 2, dish: :rice },
  ])
  expect order.text == "6 tins of soup and 2 bags of rice"
  expect order.lines.map(line => order.text[line.start..line.end])
    == ["6 tins of soup and ", "2 bags of rice"]
  expect order.lines.map(line => order.text[line.name_start..line.name_end]) == ["soup", "rice"]
}

test "each day has four parties of two or more, who want different dishes" (seed: Int) {
  for parties in book_season(seed, 10) {
    expect Set.of(parties.map(party => party.dish)).size == 4
    expect parties.all(party => party.size >= 2)
  }
}

test "the seed decides the season" {
  expect book_season(1, 10) == book_season(1, 10) and book_season(1, 10) != book_season(2, 10)
}

test "seven regulars keep to one dish each, and nearly to one size" (seed: Int) {
  by_guests = book_season(seed, 200).flat_map(parties => parties).group_by(party => party.guests)
  expect by_guests.size == 7
  for _, visits in by_guests {
    expect visits.all(party => party.dish == visits[0].dish)
    sizes = visits.map(party => party.size).sorted()
    usual = sizes[sizes.size / 2]
    expect sizes.all(size => (size - usual).abs() <= 1)
  }
}

test "a party isn't its usual size about one day in four" {
  var larger = 0, smaller = 0
  for _, visits in book_season(1, 1000)
      .flat_map(parties => parties)
      .group_by(party => party.guests) {
    sizes = visits.map(party => party.size).sorted()
    larger += sizes.count(size => size > sizes[sizes.size / 2])
    smaller += sizes.count(size => size < sizes[sizes.size / 2])
  }

  // Each should be an eighth of the 4,000 visits.
  expect 440 < larger < 560 and 440 < smaller < 560
}
