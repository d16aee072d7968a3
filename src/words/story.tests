test "supper is told party by party" {
  party = Party { guests: :nuns, size: 4, dish: :soup }
  foods: List<orders.Food?> = [:soup, :rice, :rice, none]
  expect supper(party, foods.map(food => Plate { party, food }))
    == "Of the nuns, 1 had soup, 2 made do with rice, 1 went hungry."
  expect supper(party, List.filled(4, Plate { party, food: :soup })) == "The nuns had their soup."
}

test "there's a remark for all that can't be eaten" {
  expect Item.all.all(item => (remark(item) is none) == item.is_food())
}
