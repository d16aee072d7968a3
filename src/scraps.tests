fn words_of(note: Str) -> Text { split(note).map(scrap => scrap.letters).join("/") }

test "letters fit a word only in their own order" {
  expect fits("sp", "soup") and fits("oup", "soup") and fits("soup", "soup")
  expect not fits("ps", "soup") and not fits("soupp", "soup") and not fits("x", "soup")
}

test "spaces and numbers end a scrap" {
  expect words_of("6 tins of soup and 4 bags of rice") == "tins/of/soup/and/bags/of/rice"
  expect words_of("6sp4brd s p") == "sp/brd/s/p"
  expect words_of("") == "" and words_of(" 4 ") == ""
}

test "letters that run together are split where they stop being one word" {
  expect words_of("spbrdrc") == "sp/brd/rc"
  expect words_of("6tinsofsoup") == "tins/of/soup"

  // This could have been meant as "bn" and "sp".
  expect words_of("bnsp") == "bns/p"
}

test "a scrap never runs into a name in full" { expect words_of("bnsoup") == "bn/soup" }

test "names in full may share letters" {
  expect split("peasoup").map(scrap => scrap.in_full) == [Item.peas, Item.soup]
}

test "a scrap holds the letters at its place, in any text" (note: Text) {
  for scrap in split(note) {
    expect note.bytes[scrap.start..scrap.end] == scrap.letters.bytes
  }
}

fn settled_of(letters: Str) -> (Text, Text) {
  (settled, rest) = split_unfinished(letters)
  (settled.map(scrap => scrap.letters).join("/"), letters[rest..])
}

test "a scrap is settled once the next has begun, unless a name in full may begin in it" {
  expect settled_of("") == ("", "") and settled_of("bns") == ("", "bns")
  expect settled_of("bnsp") == ("bns", "p") and settled_of("bnsou") == ("", "bnsou")
  expect settled_of("bnsoup") == ("bn", "soup") and settled_of("peasoup") == ("peas", "soup")
}
