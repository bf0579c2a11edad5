# Notes

## Open questions about the spec
None.

## Rules that must always hold
README.md defines the margin, the bar, a level or open pair, and an option that's good enough.

1. My wins against you are your losses against me, and we have the same ties.
2. A report counts once, for the pair that it's about. A skip changes no wins, losses or ties, and
   so no bound or conclusion. A refused report changes nothing.
3. An option is called the outright winner only when it confidently beats every other, and it's then
   the recommended one.
4. A study never hands out a pair in the same order twice running, whatever is reported or withdrawn
   in between. Until it has a record of handing a pair out, each report on that pair moves its order
   on, so that it alternates too for a caller who saves only after a report.
5. No option beats more others than the recommended one does.
6. Every circle that's shown is real, and if every option is confidently beaten, a circle is shown.
7. Nobody is asked about a pair that's already decided or level, and there's a question to ask until
   the result is settled.
8. A study is settled exactly when the recommended option is good enough, or is confidently beaten
   and the open pairs can't put another option ahead. A level pair counts as it stands. With a
   margin of 0, a settled study has an outright winner or shows a circle through the recommended
   option.
9. No pair is asked about without limit while an open one that could change the result waits.
10. With a margin above 0, there's a number of answers after which a pair is never asked about, so a
    study whose questions are answered always ends.
11. The bounds are as reliable as stated, whatever share of the answers are ties and however often
    they're read, and whichever options are withdrawn.
12. A margin is at least 0 and less than 0.5. Any other is refused, and changes nothing. Changing it
    changes no count, bound, recommendation, outright winner, circle or pair's order of showing.
13. A withdrawn option never again appears in a question or a result, even after saving and
    restoring. Its name is unknown to the study, and results against it no longer count.
14. A withdrawal changes no wins, losses, ties or skips between the other options, and keeps their
    order, the confidence and the margin. It doesn't narrow their bounds, since a caller who
    withdraws the options that are doing badly keeps the pairs that were lucky.
15. Withdrawing an unknown name is refused as an unknown option. Otherwise, withdrawing one of the
    last two is refused as too few options. A refused withdrawal changes nothing.
16. After a spell of skips or unanswered questions, a study needs about as many answers as if there
    had been none, and so it does if questions are dropped at random. A pair that goes on being
    missed while others are answered is put off, and questions that are open at once are spread over
    the pairs.
17. Loaded as README.md shows, a save with an unknown field is refused.
18. Of options with equal records, the earlier one is ranked first. So it is if they have as many
    wins and confident wins, and their estimated chances add up to the same.

## Other rules
- No option can be added once a study starts. Names are compared exactly, and one may be empty.
- The caller chooses how sure "confidently" is. The default is 95%, for all the pairs together and
  however often the results are read.
- Ties are evidence, at any margin. With five options, 80 straight ties lift a lower bound above
  0.4. A pair with no ties has the bounds of Robbins's normal mixture, and one with ties never has
  wider bounds than that formula gives.
- A recommendation needn't be confident. "Beats" means more wins than losses so far, so there is
  always one. The outright winner and the circles rest on confident results only. So an option with
  a single win over each member of a confident circle is recommended, and that circle isn't shown
  while it leads.
- An estimated chance, which helps to break a draw for the recommendation, counts a tie as half a
  win, and starts from one imaginary win and one imaginary loss.
- The circles that prevent an outright winner are those that the recommended option is caught in, or
  that beat it directly or through other options. A circle among the losers isn't shown.
- Every option on a circle that prevents an outright winner appears in at least one circle that's
  shown, but not every possible circle is listed. A shortest one through the recommended option, if
  it's on one, comes first.
- A showing takes its turn in the alternation even if it's skipped or never answered. So if every
  other showing of a pair goes unanswered, all its answers come from one order, and someone who
  always picks the first side makes a false outright winner in 10 answers.
- The order that a report gives makes no difference to the next one, so after the caller shows and
  reports (a, b), `next_pair` may return (a, b). Each option starts first in about half of the pairs
  that the study began with.
- A saved pair's "showings" is one too high if it had an odd number of reports before it was first
  handed out. That's how it keeps its order.
- A report isn't matched to a question, so one that's sent twice counts twice.
- A pair that's decided counts the same toward the choice of questions, however narrow the win.
- A settled study still takes reports, and they, a smaller margin or a withdrawal can unsettle it.
- A save that has no margin is read with a margin of 0.
- A save doesn't hold a withdrawn option's name or results. It gains a field, "start", only once an
  option has been withdrawn.
- A saved pair may have a field "misses", which only affects the choice of questions. Without it, as
  in an older save, its skips and unanswered questions are taken to have come since the last answer.
- The same calls always give the same questions. Nothing is random.
