// The page that a game opens with, which says how to play.
part of view

const introduction: Text = "You keep a mountain hut. Trim each order to fit. A guest scores 3 for "
  + "their dish, 1 for other food, 0 for soap. Half of your spare characters, rounded down, carry "
  + "over to tomorrow, but each day still has fewer than the last."

// Each of the storekeeper's rules has a heading.
const storekeeper_guide: List<(Text, Text)> = [
  ("In full", "A name with all its letters is always understood."),
  (
    "Splitting",
    "He reads on while the letters could be one word, until a space, a number or a name in full. "
      + "So spbrd is sp brd, but bnsp is bns p.",
  ),
  ("Guessing", "Of the items with those letters in order, the most points wins:"),
  ("", "10 for spelling, -1 for each missing letter (-3 for the first)"),
  ("", "+3 if the number is its usual quantity, or +1 if it's one off"),
  ("", "+4 for an abbreviation he knows, or +2 for a shortening of one"),
  ("", "Ties go by the alphabet. He never guesses at an item twice."),
  ("Numbers", "A number goes to the next item. With none, he packs the usual."),
  ("Memory", "He learns quantities, and abbreviations as read, right or wrong."),
]

const key_guide: List<(Text, Text)> = [
  ("Space, x", "drop a character or put it back. Backspace drops the one before."),
  ("w, n", "do that to the word, or to the line's number. Tab skips a word."),
  ("r, s", "drop all repeated words (tins, bags, jars, of, and), or spaces."),
  (
    "t",
    "after a delivery, practice past days. Tries don't count. [ and ] pick the day, "
      + "h finds a note that works, and Escape leaves.",
  ),
]

fn help_page() {
  ui.scroll("help", () => {
    ui.column(padding: (1, 0), () => ui.text(introduction))
    definitions(
      "How the storekeeper reads (teach him while you can spare the letters)",
      storekeeper_guide,
    )
    definitions("How to trim, and practice", key_guide)
  })
}

fn definitions(title: Str, entries: [(Text, Text)]) {
  ui.panel(title, padding: (1, 0), () => {
    for (term, meaning) in entries {
      ui.row(() => {
        ui.label(term, style: accent, width: :fixed(10))
        ui.text(meaning, width: :fill)
      })
    }
  })
}
