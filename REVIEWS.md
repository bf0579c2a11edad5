# Reviews

## 2027-01-07, after "Withdraw an option" (39d754c)
No bug was found.

### What was tried
All of it went through programs that import the package, and aren't committed.
- 4,000 random studies against a separate model in Python, compared after each of 160,000 steps of
  asking, reporting, withdrawing, changing the margin, saving and restoring. They had odd names
  (empty, NUL, quotes, line breaks, look-alikes), and the extremes of confidence and margin.
- 4,960 studies of simulated people who tie, skip and go in circles, with 3 to 20 options and
  margins of 0.1 and 0.2. Those with over three options lost their leader partway. All ended, and 7
  ever had a wrong bound, where 5% would allow 248.
- 300 studies saved by the version before withdrawals. They load, and give the same questions,
  results and saves.
- A save cut short at every byte, written twice, put inside another or with a repeated count. Each
  is refused.
- 1,000 options, in a chain, in circles, tied and level. Choosing a pair took up to 0.17 s, reading
  a 27 MB save 0.05 s, and withdrawing all but two options 0.24 s.

### For the owner to decide
These follow the rules as they're written, but could hurt a user. The worst is first. The confidence
is 0.95 and the margin is 0, unless it says otherwise.

1. **Two people who take turns can make a false outright winner.** With options a and b, the order
   alternates in step with the people, so each sees only one order. One always picks the first side,
   and the other tosses a coin. Neither prefers an option, and both orders are answered as often,
   yet 100 of 100 studies named an outright winner, typically after 37 answers. None did within 500
   answers when the person was picked at random, or with three or five options. README.md's
   assumptions didn't warn of this. Is a warning enough, or should the order alternate for each
   person?
2. **So can showings that go unanswered,** as NOTES.md says, and with more than two options too.
   Call `next_pair` twice for each answer, as a page that's drawn twice would, and always pick the
   first side. With 2, 3, 4 and 5 options, there was an outright winner after 10, 104, 619 and 413
   answers. Nothing in the results shows that the orders were uneven.
3. **A save that loses its "start" loads without warning, with narrower bounds.** With options a to
   e, b beats d 12–0, and a, c and e are withdrawn. The verdict is b, unfinished. If "start" is
   misspelled or null in the save, or the version before withdrawals reads it, the verdict is b,
   outright winner. A misspelled "margin" is likewise read as 0. Should unknown fields be refused?
4. **The verdict can pass over an option that's good enough, for one that it routs.** That's case 5
   of the ticket on margins: a, no clear winner, though b beats a 20–0 and is good enough. It isn't
   rare. Of the 1,005 simulated studies that ended with no clear winner, 114 had another option that
   was good enough, which only the standings show.
5. **After withdrawals, one option can start first in all of its pairs.** Withdraw b and d from a
   new study of a to e. The first questions are (c, a), (e, a) and (e, c). That only matters if the
   study is stopped after very few answers.

Two other gaps that README.md and NOTES.md name were as described, and did no harm: rounding can
pick a later option among equal records, and single wins over a circle hide it in an unfinished
study.
