# Reviews

## 2027-01-09, at d2ad62d
**No bug found.** Two known gaps are listed below for the owner to decide.

### What I tried
All of it was in the built program, on a terminal of 80 by 24.
- 200 seasons of random notes, compared with a separate model of the rules: the parcels, ticks,
  points, pantry, allowances, the figure for tomorrow, and the lists under k. Each delivery was
  scrolled to its end. I read an example of each of the 38 patterns of reasons that came up.
- About 3,400 presses of h in those seasons, on the latest day and earlier ones, from drafts that fit
  and drafts that don't. Its words, marks and undo agreed with the try that followed, and the real
  season was unchanged. The slowest took 0.12 s.
- 320 of h's answers, compared with a separate exhaustive search: whether any note works, the
  nearest, the shortest and the most points. Those that say no note works had allowances of 5 to 7.
- Saving all that can be saved, saving nothing, and a sample of the ticket's figures.
- Keys typed ahead, reopening a scrolled page, keys behind the question about quitting, a paste,
  keys that mean nothing, resizing down to 1 by 1 and back, the largest and smallest `--season`, bad
  arguments, and no terminal.

### For the owner to decide
1. **Saving sometimes gives less than the ticket's half, and late in a season it can give nothing.**
   This is the open question in NOTES.md. In `--season 0`, keep the order's first 34, 21, 16, 13 and
   11 characters on days 1 to 5, and empty the draft on day 6. The ticket's sum is 8 + 4 = 12, but
   the page says "8 tomorrow", just as for a note of all 9. Days 7 to 9 go the same way, so there's
   again no reason to trim a note that fits. An empty first note gives 33, where the sum is 38. I
   don't count it as a bug, since SPEC.md says that there are fewer characters each day.
2. **h's "next best" can be well short of the best note, and h then calls a better one "as much".**
   It never keeps letters of "tins", "bags", "jars", "of" or "and", as NOTES.md says, but those can
   bring a dish out of turn. In `--season 10`, send the same first five notes as above and five empty
   ones, and press t and h. It gives `rrnu`, "the next best: 63 of 78 points". But `octnu`, all from
   the first line except for the u, brings just the four dishes ordered and scores 78 of 78. On that
   draft h says "Yours already scores 78 of 78, as much as the next best". Of 150 hints at an
   allowance of 5 that said no note works, 26 could be beaten by a note that brings only dishes in
   the order. Should h look at those notes too, or say "at least as much"?

## 2027-01-09, second review, at dfcf625
**No bug found.** The two questions above are still open, and there are two smaller ones below.

### What I tried
I looked where the first review didn't. h was called from a harness that isn't committed, and the
rest was in the built program, on a real terminal.
- 20,000 of h's answers in 1,000 seasons of messy notes, replayed in a separate model of the rules.
  Each fitted, and worked or scored as h said. None panicked.
- 475 of those, from drafts with no spaces, compared with an exhaustive search at allowances of 8
  to 34. In 229 of them, at 8 to 13, h said that no note works. All agreed, ties included.
- 66 more on which h said that no note works, at allowances of 5 and 6, compared with every note that
  fits, even those that keep letters of "tins", "of" or "and". None of those works either.
- h's time from the whole order on 7,500 days. The slowest took 0.10 s.
- A name in full twice (`3peas4peas`, for pears and peas), and two that share a letter (`7peasoup`).
- Ctrl-Z with `bg` and `fg`, four signals, closing the terminal, redirected input and output,
  `NO_COLOR`, other values of `TERM`, and other terminals' codes for the keys.
- The question about quitting over the lists of abbreviations, and terminals under 80 by 24.
- 10,000 edits and as many undos, and 60 seasons in one sitting, in about 20 MB throughout.
- That a random season's number, and the next one's under n, bring back the same first order.

### For the owner to decide
1. **A season isn't saved, as README.md says, and there are two easy ways to lose one.**
   - On the last page, n starts the next season without asking, and the old one can't be practiced
     again. In practice n drops a number, so it's just one Escape away from doing that. Finish a
     season, and press t, n, Escape and n. Should it ask?
   - A random season's number is shown only on its last page. After Ctrl-C or a closed terminal
     before then, the player can't even start the same guests again with `--season`. Should the
     header show the number?
2. **Two kinds of terminal lose something, with no word of why.**
   - At 80 by 23, as in tmux with its status line in a window of 80 by 24, the writing page's catalog
     loses chains, pears and straw, with only a "…" for them. README.md does ask for 24 rows.
   - Backspace does nothing on a terminal that sends Ctrl-H for it. The player can use x.
