# Short Note Down the Mountain

A terminal game. You keep a mountain hut, and your message device sends fewer characters on each of
ten days, from 34 down to as few as 5. Drop letters, spaces and repeated words from the supply order
until it fits, and see what the valley storekeeper makes of it. On the first day `6sp` brings soup,
but `3sp` brings soap, and the guests eat whatever arrives.

    stet build
    tmp/main              # a season chosen at random
    tmp/main --season 7   # the same guests every time

It needs a terminal of at least 80 by 24. On a smaller one you can still play, but parts of a page
may be missing, and the top row says "Needs 80 by 24" in place of the title until you make room.

A season isn't saved, but the writing page shows its number above the order, as in "Season 7". Give
that to `--season` to start again with the same guests.

## Keys
| Key | What it does |
|-|-|
| Arrows, Home, End, Tab | Move through the order. Tab goes to the next word |
| Space, x or Delete | Drop a character, or put it back |
| Backspace or Ctrl-H | Drop the character before |
| w, n | Drop or put back the word, or the line's number |
| r, s | Drop all the repeated words (tins, bags, jars, of, and), or all the spaces |
| u | Undo |
| Enter | Send the note, or go on |
| k | Show every usual quantity and abbreviation, and the whole pantry. Enter or Escape goes back |
| t | On a delivery or the season's last page, practice the last day that was sent |
| n | On the season's last page, ask to start the next season. y starts it, and n or Escape goes back |
| d, ?, q | Show the last delivery, show the rules, or quit |

## Saving characters
The days' plain allowances are 34, 21, 16, 13, 11, 9, 8, 7, 6 and 5. Half of the characters that a
note leaves unused, rounded down, are added to the next day's. So a first note of 21 leaves 13
spare, and day 2 has 21 + 6 = 27. You may use those, or save half of them again.

The battery still fades, so tomorrow always has at least one fewer than today, however much you
save. A first note of 10 characters or fewer leaves 33. Nothing carries into the next season.

The figure by the battery is what you'll have tomorrow if you send the draft as it stands. While the
draft is too long, it's tomorrow's plain allowance.

## Practice
Today's note has no preview, but any day that you've sent can be tried again, as often as you like.
Practice starts from the draft that you really sent, with the allowance, the pantry and the
storekeeper as they were that morning. The figure for tomorrow is what the practice draft would have
left you. Practice never changes the season. The editing keys, k and ? work as usual.

| Key | On the practice draft |
|-|-|
| Enter | Show what the note would have brought, with its points beside the real ones |
| [, ] | Open the day before or the day after, from its real draft |
| h | Change the draft to the nearest note that works. The changes are underlined, and u undoes them |
| Escape | Go back to the page where you pressed t |

A note works if it fits, every line is ticked and nothing else comes. The notes that h gives keep
only numbers, letters of the names and single spaces. The nearest is the one that drops or puts back
the fewest characters, and then the shortest. Late in a season there may be none that works. Then h
says so, and gives the next best: the note that scores most, of those that bring only dishes in the
order. It leaves your draft alone if that already works, or fits and scores at least as much as the
next best.

The next best is chosen from those same notes, so it isn't always the best there is. A note that
keeps letters of other words, or brings other food, may score more. If yours does, h says so, with
both figures.

## How the storekeeper reads
He takes any name in full as it stands. Elsewhere he reads on while the letters could be one word,
and then gives points to each item that has those letters in order:

- 10 for spelling, less 1 for each missing letter, or 3 if that's the first.
- 3 if the number is the item's usual quantity, or 1 if it's one off.
- 4 for an abbreviation that he knows, or 2 for a shortening of one.

Ties go by the alphabet, and he never guesses at an item twice. With no number, he packs the usual
quantity. He learns from every note, so teach him while you can spare the letters. Each guest scores
3 for the dish they booked, 1 for other food and 0 for none.

## What's proved
**The note**
- A note is sent if and only if it's within the day's allowance, and that falls every day.
- Day 1 has its plain allowance. Each later day has its plain one and half of yesterday's spare
  characters, rounded down, or one fewer than yesterday if that's less. No day has less than its
  plain allowance. That those are 34, 21, 16 and so on is only tested.
- The figure for tomorrow is the allowance that sending the draft brings. For a draft that's too
  long it's the plain one, and a shorter note never gets a lower one.
- A note is the characters of today's order that were kept, in their order.

**The storekeeper**
- If a note has an item's name in full, he reads that item from it.
- A whole line, such as `6 tins of soup`, `6 soup` or `6soup`, brings exactly that many, whatever is
  around it. Its letters bring nothing else, unless they begin a second name, as in `4 peasoup`.
- He splits every note into words, gives points and uses numbers by the rules above and in NOTES.md.
  Each parcel comes from a word of its own. For a shortened word he takes the item with the most
  points of those that he hasn't packed, or in a tie the first in his catalog.
- He remembers each parcel, and each abbreviation as he last read it. A usual quantity is the one
  that he has packed most often, counting the catalog's figure once. The latest wins a tie.
- What he reads and remembers depends only on the note and on what he remembered before.

**Ticks, crosses and reasons**
- Each day's ticks and crosses come from comparing that day's draft with his reading of it.
- A line gets a tick if and only if its letters brought its dish in the right quantity. NOTES.md
  says which letters count as the line's. A whole line always gets a tick.
- A line is never said to have brought nothing if any of its letters brought what it asked for.
- Every cross has a reason, which is true of the draft and of his reading. src/review_rules.stet
  says what that means.
- A parcel in the wrong quantity, or one made of leftover letters, also has a true reason for its
  quantity: he had no number, the line's number went to another parcel, or he used a certain line's.
- Every parcel is reported, under a line or as leftover letters, and each one that's reported really
  came.

**The hut**
- It gets exactly the parcels that he packed, and loses only what's eaten.
- Supper has one plate for each guest of today's four parties, who all booked different dishes.
- Nobody goes hungry if any food is left after supper, or makes do if their own dish is. That nobody
  else is given their dish first is only tested.

**Practice**
- Neither starting practice nor any key in it changes the season, today's draft with its cursor and
  undo, or the page to come back to.
- Each day is kept with the draft that was sent and the season as it was that morning, and no try
  changes those.
- A try is refused if and only if it's too long. Otherwise it brings just what sending that note on
  that morning would have, so the real draft brings what it really did.
- h says that a draft already works if and only if it does, and then leaves it alone.
- h never puts the next best in place of a draft that fits and scores at least as much. The points
  that it states are those that your draft, or the next best that it found, really scores. It says
  "as much" only if the two are equal, and "more" only if yours is higher.

Each note that h gives is checked on every call, by trying it: that it fits, and that it works or,
for the next best, brings only dishes in the order. Its search is only tested. So it isn't proved
that its note is the nearest or scores most, or that it's right when it says that no note works.

**Keeping a season**
- Apart from quitting, no key removes or changes a day that was sent, unless the question about the
  next season is open. That it's on the screen then, and that only y starts it, is only tested.
- A season keeps the number that it was started with, and that alone settles the guests of all ten
  days. That the writing page shows it, and that `--season` reads it, is only tested.

**Panics**
- The editing keys can't panic, nor can sending or trying a draft, including the reading, the
  reasons and supper. That doesn't cover h, putting the reasons into words, or drawing the screen.

**Where the proofs stop**

The proofs are about what the game works out. That the screen shows it, and that each key does the
right job, is only tested, apart from the first rule of practice and the first on keeping a season.
So is adding up the score. The proofs assume that Stet's libraries work as they say, that each call
comes to an end, and that memory doesn't run out.

## What's only tested
- The words for each reason, and that the delivery page shows them. Seasons of random notes are
  played at 80 by 24, and each page is scrolled to its end and compared with the order and the
  parcels. Those notes bring up every kind of reason. On more random seasons, each sentence of a
  reason is checked against the note.
- That the page says how he chose each wrong item, and has the words for each wrong quantity. On
  those random seasons, what's owed for each parcel is worked out from the note and his reading.
- That the battery shows the figure for the open draft, on the real page and in practice. On random
  seasons it's read from the screen, and compared with the next day's allowance.
- That the delivery page opens with the note, the parcels and the day's points in view.
- Which characters each key drops, after random keys, and the catalog's marks, for every way to
  trim a name. The editing keys are also tried with the other codes that terminals send for them.
- That the writing page shows only whole abbreviations and stores, with a count of the rest, and
  that k shows them all. Both pages are read at 80 by 24 on each day of random seasons.
- That h finds the nearest note that works, or the next best, and says that none works only when
  that's so. Its search is compared with sending every note that h could give: for orders of two
  lines up to 16 characters, and for three or four lines up to 5. For two lines and up to 4
  characters, it's also compared with notes that keep any letters. At every real allowance, its
  answer is compared with random notes close to it. Its forecast of his reading is compared with the
  real one.
- That h answers within a second. The built program is timed on each day of three seasons,
  with the most carried over and with nothing.
- The pages of practice, h's words and marks, and which day t, [ and ] open. Seasons are also played
  with and without random practice, and their real pages are compared.
- When quitting asks first, and that no key loses days without asking, after random keys.
- That every page says when the terminal is too small, and that a resize loses nothing.
- The other screens, and undo. Drawing isn't proved free of panics, but is tried with random keys on
  screens of random sizes.
- That everyone who can have their own dish is served first, and what the others make do with.
- The score, and how the regulars vary from day to day.
- That the catalog, whose order settles ties, is alphabetical.
- The balance. On 20 seasons, a careful automatic player scores at least 90%, and one that just cuts
  the ends off words scores under 85%, whether or not they use what's carried over. Neither tries to
  save.

## The code
| In src/ | What it has |
|-|-|
| catalog, orders | The goods, the guests and each day's full order |
| draft, editor | Trimming an order into a note |
| scraps, storekeeper | Splitting a note into words, and deciding what they mean |
| review, explain | Finding the cause of each misreading, and wording it |
| hut, season | Supper, the allowances, saving and the score |
| practice, hint | Trying a past day again, and what h says of a draft |
| search, forecast | Finding h's notes, by following his reading one character at a time |
| app, view and its parts, main | The interface |
| reading_rules, review_rules | The terms that the claims about a reading and a review use |
| proofs/ | Lemmas, which only the prover needs |
