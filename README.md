# Short Note Down the Mountain

This is a terminal game about saying enough in very few characters. You keep a mountain hut for a
season of ten days, and each day your message device sends fewer characters, from 34 down to as few
as 5. You drop letters, spaces and repeated words from the supply order until it fits, and then see
what the valley storekeeper makes of it. Your guests eat whatever arrives. Each scores 3 for the
dish that they booked, 1 for other food and 0 for none.

## A first day
Build the game, and start season 0.

    stet build
    tmp/main --season 0

1. Press Enter to leave the help. The order is for 4 beans, 7 carrots, 3 stew and 4 pears.
2. Press r to drop the repeated words, and s to drop the spaces.
3. Press Down to go to the carrots, and n to drop their number.
4. Press Right three times and x three times, which trims `carrots` to `cars`.
5. Press Enter to send the note. This delivery comes:

```
You sent  4beanscars3stew4pears
He packed 4 beans, 2 cards, 3 stew, 4 pears
You got   37 of 54 points
✓ 4 beans
✗ 7 carrots became 2 cards
    For "cars", cards beat carrots on points.
    cards    9 = 9 for spelling
    carrots  7 = 7 for spelling
    He had no number for "cars", and 2 is the usual quantity of cards.
✓ 3 stew
✓ 4 pears
```

Now press t to practice that day, and h to see that `7carrs` would have brought the carrots.

## How to play
Without `--season`, the game chooses a season at random. A season isn't saved, but its number is
shown above the order, and `--season` with that number brings the same guests again.

The game needs a terminal of at least 80 by 24. On a smaller one you can still play, but parts of a
page may be missing, and "Needs 80 by 24" takes the title's place until you make room.

| Key | What it does |
|-|-|
| Arrows, Home, End, Tab | Move through the order. Tab goes to the next word |
| Space, x or Delete | Drop a character, or put it back |
| Backspace or Ctrl-H | Drop the character before |
| w, n | Drop or put back the word, or the line's number |
| r, s | Drop all the repeated words (tins, bags, jars, of, and), or all the spaces |
| u | Undo |
| Enter | Send the note, or go on |
| k | Show every usual quantity and abbreviation, and the whole pantry. Enter or Escape goes back |
| t | On a delivery or the season's last page, practice the last day that was sent |
| n | On the season's last page, ask to start the next season. y starts it, and n or Escape goes back |
| d, ?, q | Show the last delivery, show the rules, or quit |

### How the storekeeper reads
He takes any name in full as it stands. Elsewhere he reads on while the letters could be one word,
and then gives points to each item that has those letters in order:

- It gets 10 for spelling, less 1 for each missing letter, or 3 if that's the first.
- It gets 3 if the number is its usual quantity, or 1 if the number is one off.
- It gets 4 for an abbreviation that he knows, or 2 for a shortening of one.

The most points wins, so on the first day `6sp` brings soup and `3sp` brings soap. Ties go by the
alphabet, and he never guesses at an item twice. With no number, he packs the usual quantity. He
learns from every note, so teach him while you can spare the letters.

### Saving characters
The days' plain allowances are 34, 21, 16, 13, 11, 9, 8, 7, 6 and 5. Half of the characters that a
note leaves unused, rounded down, are added to the next day's. So a first note of 21 leaves 13
spare, and day 2 has 21 + 6 = 27. You may use those, or save half of them again. However much you
save, tomorrow has at least one fewer than today, and nothing carries into the next season.

The figure by the battery is what you'll have tomorrow if you send the draft as it stands. While the
draft is too long, it's tomorrow's plain allowance.

### Practice
Today's note has no preview and no hint, but you can try any day that you've sent again, as often as
you like. Practice starts from the draft that you really sent, with the allowance, the pantry and
the storekeeper as they were that morning. The figure for tomorrow is what the practice draft would
have left you. Practice never changes the season. The editing keys, k and ? work as usual.

| Key | On the practice draft |
|-|-|
| Enter | Show what the note would have brought, with its points beside the real ones |
| [, ] | Open the day before or the day after, from its real draft |
| h | Change the draft to the nearest note that works. The changes are underlined, and u undoes them |
| Escape | Go back to the page where you pressed t |

A note works if it fits, every line is ticked and nothing else comes. The nearest is the one that
drops or puts back the fewest characters, and then the shortest. h answers within a second, and its
notes keep only numbers, letters of the names and single spaces.

Late in a season there may be no note that works. Then h says so, and gives the next best, which is
the one of its notes that scores most and brings only dishes in the order. It leaves your draft
alone if that already works, or fits and scores at least as much as the next best. A note that keeps
letters of other words, or brings other food, may score more, and then h gives both figures.

NOTES.md has the finer rules.

## What's proved
`stet prove` shows that these hold for every season and every note. They're about what the game
works out, and not about what it draws.

- **The note** is the order's characters that you kept, in their order. It's sent if and only if
  it's within the day's allowance.
- **The allowance** is the plain one and half of yesterday's spare characters, or one fewer than
  yesterday's if that's less. It's never below the plain one. The figure for tomorrow comes true,
  and a shorter note never makes it lower.
- **The storekeeper** reads and learns by the rules here and in NOTES.md, from nothing but the note
  and his memory. A name in full always brings that item, and a whole line, such as
  `6 tins of soup`, `6 soup` or `6soup`, brings exactly that many.
- **A line is ticked** if and only if its letters brought its dish in the right quantity. Every
  cross and every wrong quantity has a true cause, and every parcel is reported.
- **The hut** gets exactly what he packed, and loses only what's eaten. Each guest has one plate.
  Nobody goes hungry if food is left after supper, or makes do if their own dish is.
- **Practice** never changes the season, today's draft or the page to come back to. A try brings
  just what that note would have brought that morning, and is refused only if it's too long.
- **h** says that your draft works if and only if it does. The points that it gives and compares are
  the real ones, and its next best never replaces a draft that fits and scores as much.
- **A season's** number alone settles its guests. Apart from quitting, no key loses a day that was
  sent unless the question about the next season is open.
- **Editing, sending and trying** a draft can't panic.

The proofs assume that Stet's libraries work as they say, that each call comes to an end, and that
memory doesn't run out.

## What's only tested
`stet test --scripts` runs the tests, many of them on random seasons and random keys.

- **What the screen shows and which job each key does** are only tested. That covers every page, the
  wording of the reasons and of h, undo, both questions, small terminals, `--season`, and that
  drawing doesn't panic.
- **h's search** is compared with sending every note for small cases, and with nearby notes for real
  ones. Each note that h gives is also checked on every call, by trying it. It isn't proved that the
  note is the nearest or scores most, that h is right when it says that none works, or that h can't
  panic. Its speed is timed in the built program.
- **The game's figures** are only tested. They are the ten plain allowances, the catalog's
  alphabetical order, how the guests vary, who is served first and with what, and the score.
- **The balance** is tested on 20 seasons. A careful automatic player scores at least 90%, and one
  that just cuts the ends off words scores under 85%.

## The code
| In src/ | What it has |
|-|-|
| catalog, orders | The goods, the guests and each day's full order |
| draft, editor | Trimming an order into a note |
| scraps, storekeeper | Splitting a note into words, and deciding what they mean |
| review | Finding the cause of each misreading |
| hut, season | Supper, the allowances, saving and the score |
| practice, hint | Trying a past day again, and what h says of a draft |
| search, forecast | Finding h's notes, by following his reading one character at a time |
| words/ | The wording of the reasons, the lists of goods, the story at the hut and h's answers |
| app | Which page, draft and question are open |
| view, keys, the files that end in _view, main | Drawing each page, and reading its keys |
| reading_rules, review_rules | The terms that the claims about a reading and a review use |
| proofs/ | Lemmas, which only the prover needs |
| play/ | Tests that play through the screen, by subject. They share `Game`, in game.tests |
| helpers.tests, season_zero.tests | The drafts and random days that tests share |

A module's own tests are beside it. The scripts in test/ run the built program on a real terminal.
Spec functions and the tests' slow models stay apart from the code that they check, however alike
they look.
