test "an order has a line for each party" {
  order = Order([
    Party { guests: :nuns, size: 6, dish: :soup },
    Party { guests: :scouts, size: 2, dish: :rice },
  ])
  expect order.text == "6 tins of soup and 2 bags of rice"
  expect order.lines.map(line => order.text[line.start..line.end])
    == ["6 tins of soup and ", "2 bags of rice"]
  expect order.lines.map(line => order.text[line.name_start..line.name_end]) == ["soup", "rice"]
}

test "each day has four parties of two or more, who want different dishes" (seed: Int) {
  for parties in book_season(seed, 10) {
    expect Set.of(parties.map(party => party.dish)).size == 4
    expect parties.all(party => party.size >= 2)
  }
}

test "the seed decides the season" {
  expect book_season(1, 10) == book_season(1, 10) and book_season(1, 10) != book_season(2, 10)
}
