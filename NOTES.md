# Notes

## Open questions about the spec
None.

## Rules that must always hold
README.md explains the margin, a level or open pair, and an option that's good enough.

1. **Answers.** My wins against you are your losses against me, and we have the same ties. A report
   counts once, for the pair that it's about. A skip changes no wins, losses or ties, and so no
   bound or conclusion.
2. **Bounds.** They're as reliable as stated, whatever share of the answers are ties, however often
   they're read and whichever options are withdrawn.
3. **Ranking.** No option beats more others than the recommended one does. Of options with as many
   wins and confident wins, whose estimated chances add up to the same, the earlier is ranked first.
   An option is called the outright winner only when it confidently beats every other, and it's then
   the recommended one.
4. **Circles.** Every circle that's shown is real, and if every option is confidently beaten, a
   circle is shown.
5. **Order of showing.** A study never hands out a pair in the same order twice running, whatever is
   reported or withdrawn in between. Until it has a record of handing a pair out, each report on
   that pair moves its order on, whichever order the report gives.
6. **Settling.** A study has a question to ask until it's settled, and only asks about open pairs.
   It's settled exactly when the recommended option is good enough, or is confidently beaten and the
   open pairs can't put another option ahead. A level pair counts as it stands. With a margin of 0,
   a settled study has an outright winner or shows a circle through the recommended option. With a
   margin above 0, enough answers close any pair, so a study whose questions are answered ends.
7. **Sharing the questions.** No pair is asked about without limit while an open one that could
   change the result waits. Questions that are open at once are spread over the pairs, and a pair
   that goes on being missed while others are answered is put off. After an outage, in which every
   question is skipped or unanswered, a study needs about as many answers as if there had been none,
   and so it does if questions are dropped at random.
8. **The margin.** It's at least 0 and less than 0.5, and any other is refused. Changing it changes
   no count, bound, recommendation, outright winner, circle or pair's order of showing.
9. **Withdrawing.** A withdrawn option never again appears in a question or a result, even after
   saving and restoring, and results against it no longer count. The other options keep their order,
   tallies and bounds, and the study keeps its confidence and margin. An unknown name, which a
   withdrawn one is, is refused as unknown. Otherwise, one of the last two is refused as too few.
10. **Refusals.** A call that's refused changes nothing. Loaded as README.md shows, a save with an
    unknown field is refused.

## Other rules
- No option can be added once a study starts. Names are compared exactly, and one may be empty.
- The same calls always give the same questions. Nothing is random.
- A report isn't matched to a question, so one that's sent twice counts twice.
- A settled study still takes reports, and they or a smaller margin can unsettle it, or reopen
  a level pair.
- Each option starts first in about half of the pairs that the study began with. After withdrawals,
  one may start first in all of the pairs that it has left.
- The attention that a pair has had is its answers, plus its showings and skips since the last of
  them. Those between one answer in the study and the next count as one, once the next has come.
- A pair could matter if it's open, and one of its options has more others that haven't confidently
  beaten it than any option has confident wins. If one of those falls below about an eighth of their
  average attention, it's asked next.
- A pair that's decided counts the same toward the choice of questions, however narrow the win.
- An option's shortfall is 0.5 minus its lowest lower bound, or 0 if that's negative.
- An estimated chance counts a tie as half a win, and starts from one imaginary win and one
  imaginary loss.
- The circles that are shown are those that the recommended option is in, or that beat it directly
  or through other options, by confident wins. So an option with a single win over each member of a
  circle hides that circle while it leads. Not every possible circle is listed, and a shortest one
  through the recommended option comes first.
- A save doesn't hold a withdrawn option's name or results, and only has a "start" once an option
  has been withdrawn. A save with no "margin" has a margin of 0.
- A saved pair's "showings" is one too high if it had an odd number of reports before it was first
  handed out. That's how it keeps its order.
- A saved pair's "misses" only affects the choice of questions. Without it, the pair's skips and
  unanswered questions are taken to have come since the study's last answer.
