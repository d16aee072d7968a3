fn Storekeeper.packs(self, note: Str) -> Text {
  parcels(@read(note)).map(parcel => "{parcel.quantity} {parcel.item.name}").join(", ")
}

fn packs(note: Str) -> Text { Storekeeper.new().packs(note) }

test "he packs a full order, and passes over the small words" {
  expect packs("6 tins of soup and 2 bags of rice") == "6 soup, 2 rice"
  expect packs("6 tns f soup nd 2 bg rice") == "6 soup, 2 rice"
  expect packs("") == "" and packs("4 tins of") == ""
}

test "he prefers the name with the fewest letters missing" {
  expect packs("9stw") == "9 stew" and packs("9srw") == "9 straw"
}

test "he prefers a name that starts with the scrap's first letter" {
  expect packs("9s") == "9 soap"
  expect packs("9rs") == "9 oars"  // No name that starts with r fits.
  expect packs("9r") == "9 rice"
}

test "a tie goes to the item that comes first in the catalog" { expect packs("9sp") == "9 soap" }

test "a number at or near the usual quantity tips the balance" {
  expect packs("6sp") == "6 soup" and packs("7sp") == "7 soup" and packs("8sp") == "8 soap"
  expect packs("3sp") == "3 soap"
  expect packs("7stw") == "7 straw"
}

test "with no number, he packs the usual quantity" { expect packs("soup brd") == "6 soup, 7 bread" }

test "a number counts for one parcel, and the nearest wins" {
  expect packs("2soup rice") == "2 soup, 5 rice"
  expect packs("2peasoup") == "2 peas, 6 soup"
  expect packs("47soup") == "7 soup"
}

test "he doesn't guess at an item that he already has" {
  expect packs("9sp8sp7sp") == "9 soap, 8 soup"
  expect packs("6sp2soup") == "6 soap, 2 soup"
}

test "a whole line is understood, whatever is around it" (before: Text, after: Text, n: Quantity) {
  for item in Item.all {
    packing = item.packing else continue
    note = "{before}{n} {packing.name} of {item.name}{after}"
    expect parcels(Storekeeper.new().read(note)).has(Parcel { item, quantity: n })
  }
}

fn after_reading(notes: [Str]) -> Storekeeper {
  var storekeeper = Storekeeper.new()
  for note in notes { storekeeper.remember(storekeeper.read(note)) }
  storekeeper
}

test "an abbreviation that he has seen outweighs a usual quantity" {
  expect packs("3sp") == "3 soap"
  expect after_reading(["6sp"]).packs("3sp") == "3 soup"
}

test "he can be taught a little at a time" {
  expect packs("b") == "3 beads"
  expect after_reading(["brd"]).packs("b") == "7 bread"
}

test "he remembers an abbreviation as he misread it, until he reads it another way" {
  expect after_reading(["3sp"]).packs("6sp") == "6 soap"

  corrected = after_reading(["3sp", "sup", "6sp"])
  expect corrected.abbreviations_for(:soup) == ["sp", "sup"]
  expect corrected.abbreviations_for(:soap).is_empty()
}

test "a name in full isn't an abbreviation, and no habit outweighs it" {
  expect after_reading(["soup"]).abbreviations_for(:soup).is_empty()
  expect after_reading(["pers", "prs", "ps"]).packs("3peas") == "3 peas"
}

test "the usual quantity is the commonest, and then the latest" {
  expect after_reading([]).usual(:soup) == 6
  expect after_reading(["4soup"]).usual(:soup) == 4
  expect after_reading(["4soup", "4soup", "9soup"]).usual(:soup) == 4
  expect after_reading(["4soup", "9soup", "6soup", "2rice"]).usual(:soup) == 6
  expect after_reading(["4soup"]).packs("soup") == "4 soup"
}
