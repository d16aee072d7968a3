# Notes

## Open questions about the spec
None.

## Rules that must always hold
1. No note that I send is longer than the day's allowance, and one of exactly that length goes.
2. Tomorrow always has at least one fewer character than today, even where half of the spare ones
   would give more.
3. An item that I write in full is always understood, whatever is around it.
4. The storekeeper never peeks at what I meant, and never rolls dice. The same note, after the same
   earlier notes, brings the same delivery.
5. Whenever the delivery isn't what I ordered, I'm told why, and the reason is true. For every
   parcel that isn't what I ordered, I'm told why it's that item and why that many, wherever either
   is wrong.
6. My note is the full order with characters dropped. Nothing is added or moved.
7. Guests eat only food that the hut really has, and nobody goes hungry while there's some left.
8. At 80 by 24 I can read every abbreviation that he knows and all that's in the pantry, and I'm
   never shown part of an abbreviation as if it were one.
9. Practice never changes the season. The same real notes bring the same deliveries and score,
   whatever I tried in between.
10. A try brings just what that note would have brought that day, so the note that I really sent
    brings what it really did.
11. What h gives me fits the allowance and does what h says. It says that no note works only when
    that's true. Whatever it says about my draft's points and the next best's is true.
12. When my draft fits, the figure that I'm shown for tomorrow is the allowance that I get by
    sending it.
13. No day has less than its plain allowance, and a shorter note never leaves me fewer characters
    tomorrow than a longer one would.
14. I'm asked before any key throws away days that I've sent, except Ctrl-C, or q on a finished
    season.
15. The number on my writing page, given to `--season`, brings the same guests on all ten days.

## Other rules that a player would notice
**The guests and the hut**
- Four of a season's seven regular parties come each day. Each keeps to one dish, and is one guest
  larger or smaller than usual about one day in four. A party has 2 to 9 guests.
- The pantry starts with 4 beans, and food keeps, but the order always asks for every booked
  portion. Everyone who can have their own dish is served first, and then the others get the oldest
  food, in the order's order.
- The season's percentage rounds down.

**The writing page**
- Any character may be dropped, so a line may be left out and an empty note may be sent. A word is
  dropped or put back with the space after it. It's put back if none of its letters are left.
- "Not sent!" stays with the draft that was refused until an editing key is pressed on that draft,
  even one that only moves the cursor.
- The catalog marks the items that the current name's letters could mean.
- A list that doesn't fit shows as many whole entries as it can, and then how many are left out, as
  in "carrot +2". The shortest abbreviations come first. An entry of the pantry is one kind of food.

**The storekeeper**
- A quantity is one digit. It goes to the next item that he packs, and of several numbers the last
  counts. So only a whole line settles the quantity, and stray letters may take it, as in
  "2 t soup".
- He passes over letters that fit no item he can still guess at, such as "tns".
- Letters that happen to spell a name count as that name in full. Names may share letters, so
  "peasoup" brings both.
- An item's usual quantity is the one that he has packed most often, with the catalog's figure
  counting once. The latest wins a tie.
- An abbreviation stands for the item that he last took it for, right or wrong.

**The delivery**
- At 80 by 24 it opens with the note, the parcels and the day's points in view, and for a try the
  real points too. The rest may need scrolling.
- A line is ticked if the letters kept of its name brought exactly what it asked for. If they
  brought nothing, its other letters count, so "6s" may be ticked though the s came from "tins".
  Goods that came only from another line's letters earn no tick, so two lines that he takes for
  each other both get a cross.
- A wrong item is explained by its points against my dish's, if he read my letters alone and weighed
  my dish. Otherwise it's compared with the next best item that he weighed, and a tie names the
  alphabet. If it was a name in full, or the only item that he weighed, the page says that instead.
- A wrong quantity is explained as the item's usual one, or as the number of a line that's named. If
  my own number went to another parcel, the page says which.
- Leftover letters get both explanations. A parcel that's under two crosses is explained under each.

**Practice and h**
- A day opens with the cursor on the first name and nothing to undo, and its draft is forgotten once
  I leave it. The header keeps the season's real points.
- [, ], h and Escape do their jobs on the practice draft alone. In practice d and t do nothing, and
  every other page goes back to the draft.
- h counts each character of the order that it drops or puts back, so moving a kept space or letter
  to its twin counts twice. Of next bests that score the same, it takes the nearest and then the
  shortest. Any tie that's left always goes the same way.
- What h said and marked stays until the draft next changes, by an edit or by u. An h that changes
  nothing has new words, and leaves the marks. Meanwhile the battery moves up to the note's row.

**Questions and notices**
- q asks first, on any page and in practice, from when the first note is sent until the last one is.
  Before that, it asks whenever the draft has a character dropped.
- The next season's number is one higher. While the game asks about starting it, only y, n, Escape
  and Ctrl-C do anything, so q doesn't quit and Ctrl-Z doesn't suspend.
- The notice of a small terminal starts in the first column, and is cut off with no "…". It covers
  any question whose box reaches that corner.
