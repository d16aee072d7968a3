# Notes

## Open questions about the spec
- The spec lets the player drop "letters, spaces and repeated words". May a number, or a word that
  isn't repeated, go too? Here any character may, since that's what makes usual quantities useful.
- Does "an item written in full" include its quantity? Here a whole name always brings that item,
  and a whole line, such as "6 tins of soup", also brings that many. A name whose number was dropped
  brings the usual quantity.
- Does the storekeeper ever learn that he was wrong? Here he doesn't, since he decides only from the
  text, his catalog and earlier orders. He remembers an abbreviation as he read it, right or wrong.

## Rules that must always hold
1. No note that I send is longer than the day's allowance, and one of exactly that length goes.
2. The allowance is smaller every day.
3. An item that I write in full is always understood, whatever is around it.
4. The storekeeper never peeks at what I meant, and never rolls dice. The same note, after the same
   earlier notes, brings the same delivery.
5. Whenever the delivery isn't what I ordered, I'm told why, and the reason is true.
6. My note is the full order with characters dropped. Nothing is added or moved.
7. Guests eat only food that the hut really has, and nobody goes hungry while there's some left.
