# Notes

## Open questions about the spec
- **How sure is "confidently"?** The spec gives no level. The caller chooses one, and the default is
  95%, for all the pairs together and however often the results are read.
- **Does a recommendation have to be confident?** Here it doesn't. "Beats" means more wins than
  losses so far, so there is always a recommendation. The outright winner and the circles rest on
  confident results only. So an option with a single win over each member of a confident circle is
  recommended, and that circle isn't shown while it leads.
- **Which circles "prevent an outright winner"?** Here, those that the recommended option is caught
  in, or that beat it directly or through other options. A circle among the losers isn't shown.
- **Does a skipped showing take its turn in the alternation?** Here it does, and so does one that's
  never answered, since the person saw that order. But if every other showing of a pair goes
  unanswered, all its answers come from one order, and someone who always picks the first side makes
  a false outright winner in 10 answers. The alternative is to alternate the answered showings, and
  let a skipped order come twice running.
- **Does a pair that the caller chose take its turn too?** Here it doesn't, so after the caller
  shows and reports (a, b), `next_pair` may return (a, b). Nor is a report matched to a question, so
  one that's sent twice counts twice. Giving each question an id would settle both, but would change
  the interface and the saved form.
- **Should a study stop when its best option ties with another?** Here it goes on asking about that
  pair, even if the other is the worst option, since the best could still win outright. The
  alternative is a margin within which a pair is called a draw.

## Rules that must always hold
1. My wins against you are your losses against me, and we have the same ties.
2. A report counts once, for the pair that it's about. A skip changes no wins, losses or ties, and
   so no bound or conclusion. A refused report changes nothing.
3. An option is called the outright winner only when it confidently beats every other, and it's then
   the recommended one.
4. `next_pair` never returns a pair in the same order twice running.
5. No option beats more others than the recommended one does.
6. Every circle that's shown is real, and if every option is confidently beaten, a circle is shown.
7. Nobody is asked about a pair that's already decided, and there's a question to ask until the
   result is settled.
8. A study is settled only when its undecided pairs can't put another option ahead, and it has an
   outright winner or shows a circle through the recommended option.
9. No pair is asked about without limit while another that could change the result waits.

## Other rules
- The options are fixed when a study starts. Names are compared exactly, and one may be empty.
- An estimated chance, which helps to break a draw for the recommendation, counts a tie as half a
  win, and starts from one imaginary win and one imaginary loss.
- Every option on a circle that prevents an outright winner appears in at least one circle that's
  shown, but not every possible circle is listed. A shortest one through the recommended option, if
  it's on one, comes first.
- Only `next_pair` moves a pair's order on. Each option starts first in about half of its pairs.
- A pair that's decided counts the same toward the choice of questions, whatever its margin.
- A settled study still takes reports, and they can unsettle it.
- The same calls always give the same questions. Nothing is random.
