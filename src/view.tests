// The parts of the view that are tested alone. Whole pages are tested in play/.

test "an entry of a list is never cut short, however little room there is" {
  known: List<Text> = ["c", "crt", "carrot"]
  expect whole_entries(known, " ", 12) == "c crt carrot"
  expect whole_entries(known, " ", each(8..12)) == "c crt +1"
  expect whole_entries(known, " ", each(4..8)) == "c +2"
  expect whole_entries(known, " ", 3) == "+3" and whole_entries([], " ", 0) == ""
}

test "however a name is trimmed, the catalog marks just the items that he'd consider" {
  name = each(Item.all.filter(item => item.is_food())).name
  choice = each(0..1 << name.size)
  var letters = ""
  for at, letter in name.bytes {
    if (choice >> at) & 1 == 1 { letters.push(letter) }
  }

  var session = ui.Session.new((80, 24))
  screen = session.render((edit provider) => with ui.View = edit provider {
    catalog_panel(Storekeeper.new(), letters)
  })

  guesses = Storekeeper.new().read(letters)
  for item in Item.all {
    expect screen.text().contains("▸{item.name}") == guesses.any(guess => {
      guess.parcel?.item == item or guess.scores.any(score => score.item == item)
    })
  }
}
