# Reviews

## 2027-01-07, after "Withdraw an option" (39d754c)
No bug was found.

### What was tried
All of it went through programs that import the package, and aren't committed.
- 4,000 random studies against a separate model in Python, compared after each of 160,000 steps of
  asking, reporting, withdrawing, changing the margin, saving and restoring. They had odd names
  (empty, NUL, quotes, line breaks, look-alikes), and the extremes of confidence and margin.
- 4,960 studies of simulated people who tie, skip and go in circles, with 3 to 20 options and
  margins of 0.1 and 0.2. Those with over three options lost their leader partway. All ended, and 7
  ever had a wrong bound, where 5% would allow 248.
- 300 studies saved by the version before withdrawals. They load, and give the same questions,
  results and saves.
- A save cut short at every byte, written twice, put inside another or with a repeated count. Each
  is refused.
- 1,000 options, in a chain, in circles, tied and level. Choosing a pair took up to 0.17 s, reading
  a 27 MB save 0.05 s, and withdrawing all but two options 0.24 s.

### For the owner to decide
These follow the rules as they're written, but could hurt a user. The worst is first. The confidence
is 0.95 and the margin is 0, unless it says otherwise.

1. **Two people who take turns can make a false outright winner.** With options a and b, the order
   alternates in step with the people, so each sees only one order. One always picks the first side,
   and the other tosses a coin. Neither prefers an option, and both orders are answered as often,
   yet 100 of 100 studies named an outright winner, typically after 37 answers. None did within 500
   answers when the person was picked at random, or with three or five options. README.md's
   assumptions didn't warn of this. Is a warning enough, or should the order alternate for each
   person?
2. **So can showings that go unanswered,** as NOTES.md says, and with more than two options too.
   Call `next_pair` twice for each answer, as a page that's drawn twice would, and always pick the
   first side. With 2, 3, 4 and 5 options, there was an outright winner after 10, 104, 619 and 413
   answers. Nothing in the results shows that the orders were uneven.
3. **A save that loses its "start" loads without warning, with narrower bounds.** With options a to
   e, b beats d 12–0, and a, c and e are withdrawn. The verdict is b, unfinished. If "start" is
   misspelled or null in the save, or the version before withdrawals reads it, the verdict is b,
   outright winner. A misspelled "margin" is likewise read as 0. Should unknown fields be refused?
4. **The verdict can pass over an option that's good enough, for one that it routs.** That's case 5
   of the ticket on margins: a, no clear winner, though b beats a 20–0 and is good enough. It isn't
   rare. Of the 1,005 simulated studies that ended with no clear winner, 114 had another option that
   was good enough, which only the standings show.
5. **After withdrawals, one option can start first in all of its pairs.** Withdraw b and d from a
   new study of a to e. The first questions are (c, a), (e, a) and (e, c). That only matters if the
   study is stopped after very few answers.

Two other gaps that README.md and NOTES.md name were as described, and did no harm: rounding can
pick a later option among equal records, and single wins over a circle hide it in an unfinished
study.

## 2027-01-07, a second look at the same code (77b2808)
No bug was found.

### What was tried
All of it went through programs that add the package, and aren't committed.
- The exact risk of a wrong bound in a pair's first 200 answers, for 360 audiences who tie, favor a
  side, or tie in only one order. With two options at confidences of 0.5, 0.8, 0.95 and 0.99, the
  worst was 31%, 10%, 2.1% and 0.35%, all within what's promised. In those 200 answers, a win never
  lowers a lower bound, a loss never raises one, and a tie never makes a confident win.
- All 729 ways that four options can always win, lose or tie, asked by `next_pair`. With a margin of
  0.1 they all ended. At 0 and 0.1, an option that beat every other was always recommended.
- 300 studies with saves and withdrawals, run natively and as JavaScript. The questions, saves and
  shortfalls were the same.
- Studies inside a caller's own JSON and binary data, and such data from the version before
  withdrawals. They load unchanged.
- 1,000 options with long names, arranged to give up to 998 circles. No call took over 0.53 s.
- How many answers a study needs when questions go unanswered or are handed out in batches, and a
  caller that loads the study afresh for each request. See below.

### For the owner to decide
These follow the rules as they're written, but could hurt a user. They're numbered on from the list
above, and the worst is first. The confidence is 0.95 and the margin is 0, unless it says otherwise.

6. **After a spell with no answers, one pair can take thousands of questions in a row.** With
   options a, b and c, people always prefer b, and tie a with c. That settles in 24 answers. But
   first call `next_pair` 1,000 times with no report, as a crawler or an outage might. The next
   7,016 questions are then all about a and c, and the study takes 7,305 answers. After 5,000 it
   still recommends a, and nobody has been asked about b. A spell of 100 makes it 1,005 answers, and
   skips do the same. A margin helps only in part: with 0.1 and ten options of differing quality,
   a spell of 1,000 raised the median of 41 studies from 327 answers to 2,193. README.md allows
   this, since a pair that's put off only has to get an eighth of the average. Should old skips and
   unanswered questions stop counting against a pair once people answer again?
7. **A caller that saves only after `report` gets false results.** Load the study and call
   `next_pair` to draw a page, and then load it again, report and save when the answer comes. The
   showing is never saved, so no pair's order ever changes. Someone who always picks the first side
   then makes an outright winner of two options in 10 answers. With 3 to 8 options, the study
   settles on a false circle, after 36 to 472 answers. Every question was answered, and nothing
   warns of it. README.md doesn't say to save after `next_pair` too. Is saying so enough?
8. **If half of the questions go unanswered, a study needs four times the answers.** With ten
   options and a clear favorite, and questions dropped at random, the median of 41 studies was 509
   answers with none dropped, 536 with 30%, 2,082 with 50% and 3,056 with 90%. Taking pairs in turn
   needs 5,350. With twenty options it was 896, 932, 4,057 and 9,089. So README.md's "under a third
   of the questions" doesn't hold for a page that most visitors leave, and it doesn't say so.
9. **A study can go on for ever in two ways that README.md doesn't name.** One is a tie between
   options that aren't the best. a beats b and c, d beats a, and the other pairs tie: it's
   unfinished after 100,000 answers, though a margin ends it. The other is one pair that's always
   skipped. a and b each beat c, and nobody will compare a with b: it's unfinished after 20,000
   questions with a margin of 0.2, and can only be ended by withdrawing one of the best two.
10. **Upgrading can stop a caller's build.** A program that had run `stet accept` on a saved study,
    with the version before withdrawals, fails `stet check` with `old-bytes` on this one. The error
    offers `:same` or `:lost`. `:same` is right, and old saves then load, but README.md doesn't say
    which to choose.

On gap 3 above: `json.decode_strict` refuses a save with a misspelled "start" or "margin".
