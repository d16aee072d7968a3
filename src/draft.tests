import ./helpers
import ./scraps { fits }

fn soup_and_rice() -> Draft { Draft(Order(helpers.parties([(6, :soup), (2, :rice)]))) }

test "a draft starts as the full order" {
  expect soup_and_rice().note() == "6 tins of soup and 2 bags of rice"
}

test "the note has what's kept, and knows where each character came from" {
  draft = helpers.draft_of([(6, :soup)], "6.........s..p")
  expect draft.note() == "6sp" and draft.sources() == [0, 10, 13]
}

test "repeated words and spaces can be dropped all at once" {
  var draft = soup_and_rice()
  draft.drop_repeated_words()
  expect draft.note() == "6 soup 2 rice"
  draft.drop_spaces()
  expect draft.note() == "6soup2rice"
}

test "toggling drops what's left of a word, and then puts it all back" {
  var draft = helpers.draft_of([(6, :soup)], "6 t.ns of soup")
  draft.toggle_word(2, 7)
  expect draft.note() == "6 of soup"
  draft.toggle_word(2, 7)
  expect draft.note() == "6 tins of soup"
}

test "nothing is added or moved" (ranges: List<(u8, u8)>) {
  var draft = soup_and_rice()
  for (a, b) in ranges {
    (first, second) = (Int(a) % 34, Int(b) % 34)
    draft.toggle_word(min(first, second), max(first, second))
    expect fits(draft.note(), draft.order.text)
    expect draft.note().bytes == draft.sources().map(at => draft.order.text[at])
  }
}
