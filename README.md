# Short Note Down the Mountain

A terminal game. You keep a mountain hut, and your message device sends fewer characters on each of
ten days, from 34 down to 5. Drop letters, spaces and repeated words from the supply order until it
fits, and see what the valley storekeeper makes of it. On the first day `6sp` brings soup, but `3sp`
brings soap, and the guests eat whatever arrives.

    stet build
    tmp/main              # a season chosen at random
    tmp/main --season 7   # the same guests every time

It needs a terminal of at least 80 by 24. A season isn't saved.

## Keys
| Key | What it does |
|-|-|
| Arrows, Home, End, Tab | Move through the order. Tab goes to the next word |
| Space, x or Delete | Drop a character, or put it back |
| Backspace | Drop the character before |
| w, n | Drop or put back the word, or the line's number |
| r, s | Drop all the repeated words (tins, bags, jars, of, and), or all the spaces |
| u | Undo |
| Enter | Send the note, or go on |
| d, ?, q | Show the last delivery, show the rules, or quit |

## How the storekeeper reads
He takes any name in full as it stands. Elsewhere he reads on while the letters could be one word,
and then gives points to each item that has those letters in order:

- 10 for spelling, less 1 for each missing letter, or 3 if that's the first.
- 3 if the number is the item's usual quantity, or 1 if it's one off.
- 4 for an abbreviation that he knows, or 2 for a shortening of one.

Ties go by the alphabet, and he never guesses at an item twice. With no number, he packs the usual
quantity. He learns from every note, so teach him while you can spare the letters. Each guest scores
3 for the dish they booked, 1 for other food and 0 for none.

## What's proved
- A note is sent if and only if it's within the day's allowance, and that falls every day.
- A note is the characters of the order that were kept, in their order.
- If a note has an item's name in full, the storekeeper reads that item from it.
- What he reads and remembers depends only on the note and on what he remembered before.
- Each line of the order either brought exactly what it asked for or is given a cause, and each
  parcel is reported, under a line or as an extra.
- Serving supper neither makes food nor loses any. Nobody goes hungry while there's food, or makes
  do while their own dish is left.

## What's only tested
That a whole line brings its quantity, that each cause is the true one, the storekeeper's points and
memory, unpacking parcels into the pantry, the score, and all of the wording, screens and keys. Two
automatic players check the balance on 20 seasons: a careful one scores at least 90%, and one that
just cuts the ends off words scores under 85%. That a draft is of today's order is checked whenever
one is sent.

## The code
| In src/ | What it has |
|-|-|
| catalog, orders | The goods, the guests and each day's full order |
| draft, editor | Trimming an order into a note |
| scraps, storekeeper | Splitting a note into words, and deciding what they mean |
| review, explain | Finding the cause of each misreading, and wording it |
| hut, season | Supper, the allowances and the score |
| app, view and its parts, main | The interface |
