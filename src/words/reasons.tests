import ../catalog { Quantity }
import ../helpers
import ../orders { Food }
import ../storekeeper { Storekeeper }

// Explains the last line.
fn why(bookings: [(Quantity, Food)], trimmed: Str, earlier_note: Str = "") -> List<Text> {
  var reader = Storekeeper.new()
  reader.remember(reader.read(earlier_note))
  draft = helpers.draft_of(bookings, trimmed)
  for_line(review.review(draft, reader.read(draft.note())).outcomes[bookings.size - 1])
}

test "a lost contest shows both items' points" {
  expect why([(3, :soup)], "3.........s..p", earlier_note: "sp") == [
    `For "sp", soap beat soup on points.`,
    "soap    15 = 8 for spelling + 3 for the quantity + 4 for a known abbreviation",
    "soup     8 = 8 for spelling",
  ]
  expect why([(9, :soup)], "9.........s..p")[0]
    == `For "sp" it was a tie, and soap comes before soup in his catalog.`
}

test "each cause of a misreading has its own words" {
  expect why([(2, :soup)], "2.........soup").is_empty()
  expect why([(2, :soup)], "2.............") == ["You dropped every letter of soup."]
  expect why([(3, :pears)], "3.........pea.s")
    == ["Your letters spell peas in full, so he had no doubt."]
  expect why([(5, :beans), (6, :soup)], "5.........b..n................s..p") == [
    `Your "sp" ran together with the letters beside it.`,
    `He saw "bns" (5 beans), then "p" (4 peas).`,
    `For "bns", beans was the only item that he weighed.`,
    `For "p" it was a tie, and peas comes before pegs in his catalog.`,
    "Ties go by the alphabet.",
    "peas     7 = 7 for spelling",
    "pegs     7 = 7 for spelling",
    `He used the beans' number, 5, for "bns".`,
    `He had no number for "p", and 4 is the usual quantity of peas.`,
  ]
  expect why([(6, :stew), (6, :soup)], "6.........s........6.........s..p") == [
    `He took "s" for soup, and he never guesses at an item twice.`,
    `For "sp", soap was the only item that he weighed.`,
  ]
  expect why([(2, :soup)], "..........soup")
    == ["It had no number, so he packed the usual quantity."]
  expect why([(2, :soup)], "2 t.......soup")
    == [`The 2 went to "t" (2 boots), so he packed the usual quantity of soup.`]
  expect why([(3, :rice), (2, :soup)], "3............................soup") == [
    "Its number was dropped, so he used one from an earlier line.",
    `He used the rice's number, 3, for "soup".`,
  ]
}

test "a name that was dropped isn't said to be missing from a note that spells it" {
  expect why([(3, :pears), (4, :peas)], "3.........pea.s...................")
    == ["You dropped every letter of peas."]
}

test "a shortening of a known abbreviation isn't itself called known" {
  expect why([(6, :stew)], "..........s...", earlier_note: "sp")[1]
    == "soap     9 = 7 for spelling + 2 for shortening a known abbreviation"
}
