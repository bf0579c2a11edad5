# pairwise
A Stet package that finds the option people like best, when all they can say is which of two they
prefer. It chooses which two to show next, recommends the option that beats the most others, and
shows any circle of preferences that prevents an outright winner.

Add it to a program with `stet add PATH_TO_THIS_FOLDER local/pairwise`.

```stet
import local/pairwise { Answer, Pair, Study }

// Ask a person here. An answer is :first, :second, :tie or :skip.
fn ask(pair: Pair) -> Answer {
  if pair.first == "warm" { :first } else if pair.second == "warm" { :second } else { :tie }
}

fn main() {
  var study = Study.new(["flat", "warm", "bright"])

  // Always set a budget: if the best option ties with any other, a study may never settle.
  for _ in 0..200 {
    pair = study.next_pair() else break
    study.report(pair, ask(pair))
  }

  Console.print("Recommended: {study.recommendation()}")
  Console.print("Outright winner: {study.outright_winner() else "none"}")
  for circle in study.circles() { Console.print("Circle: {circle}") }
}
```

That prints `Recommended: warm` and `Outright winner: warm`. demo/main.stet is a longer program, with
a listener whose preferences run in a circle.

| Call | What it does |
|-|-|
| `Study.new(options, confidence = 0.95)` | Starts a study of two or more different names. |
| `next_pair()` | Returns the two options to show, in order, or none once the study is settled. Call it once for each showing. Several questions can be open at once. |
| `report(pair, answer)` | Records an answer. The pair can be one that you chose yourself, and its order is then yours to alternate. |
| `recommendation()` | The option that beats the most others so far. It's a best guess at any time. |
| `outright_winner()` | The option that confidently beats every other, if there is one. |
| `circles()` | The circles that prevent an outright winner, such as `bright > bassy > warm > bright`. |
| `is_settled()` | Whether no option can overtake the recommended one, which either wins outright or is caught in a circle. |
| `tally(a, b)` | The wins, losses, ties and skips of a against b. |
| `bounds(a, b)` | Bounds on the chance that a is preferred to b, with a tie counting as half. |

A call fails with a `Problem` if a name is unknown or repeated, or there are too few. To keep a study
between sessions, use `json.encode(study)` and `json.decode<Study>(text)`.

## How it decides
An option **beats** another if it has more wins than losses against it, and **confidently beats** it
if the lower bound is above 0.5. With the default confidence, there's at most a 5% chance that any
bound in a study is ever wrong, however often you look. That assumes that answers are independent,
that tastes don't change and, if people favor one side, that both orders are answered as often. It
takes 10 straight wins to be confident with two options, 15 with five and 21 with twenty, and far
more answers if a pair is close.

The **champion** is an option that could still beat the most others, and has little evidence against
it. Its **challenger** is an undecided opponent that has a good chance against it and has seldom been
asked about. A pair that's mostly skipped or left unanswered is put off, but no pair is dropped. A
pair **could matter** if it's undecided, and one of its options could yet beat more others than any
option confidently does. If one of those falls below about an eighth of their average number of
questions, it's asked next.

Time and memory grow with the square of the number of options. Choosing a pair takes about 1 ms
with 100 options, and 0.15 s with 1,000. Finding circles can grow with the cube: it can take half a
second with 1,000 options.

## What's proved
Here "confidently beats" means that the lower bound from `bounds` is above 0.5. That such a result
has more wins than losses is proved. That enough wins lead to one, and how seldom it's wrong, are
only tested.

- One option's wins against another are that one's losses, and their ties are the same.
- A study starts with no results. A report adds one to the right count of the right pair, and
  changes no other. A refused report changes nothing.
- A skip changes no wins, losses or ties, and no bound. It leaves the recommendation, the outright
  winner, the circles and `is_settled` as they were. So does a call of `next_pair`.
- An option is called the outright winner exactly when it confidently beats every other. It's then
  the recommended option, the study is settled, and no circle is shown.
- No option beats more others than the recommended one does. A draw goes to the one with more
  confident wins, then to the greater sum of estimated chances, and then to the earlier one. The
  sums are compared as floats, so between equal records, rounding may pick the later option. The
  formula for an estimated chance is only tested.
- Every circle that's shown has three or more different options, each confidently beating the next
  and the last beating the first. If every option is confidently beaten, a circle is shown. If the
  recommended option isn't confidently beaten, none is.
- A study is settled exactly when no other option could beat more than the recommended one
  confidently does, and the recommended one wins outright or is confidently beaten. However the
  undecided pairs turned out, no option would then beat more others. If it has no outright winner,
  the first circle that's shown starts at the recommended option.
- `next_pair` never returns a pair that's confidently decided, and returns none exactly when the
  study is settled.
- No pair is asked about without limit while one that could matter waits. With n options, if such a
  pair has been asked k times, the pair that `next_pair` returns has been asked fewer than
  16n²(k + 1) times. That's a loose limit, and how soon a winner is found is only tested.
- Each time that `next_pair` returns the same two options, they're the other way round, whatever
  was asked or reported in between.
- A study keeps the confidence that it was started with.
- A restored study has the same options, confidence, counts and order of showing, and the same
  bounds and conclusions. A saved form is refused exactly when it has too few options or a repeated
  one, doesn't have one entry for each pair, or has a count above 2^53. These proofs stop at that
  form, and leave out its JSON.

## What's only tested
- That the bounds are as reliable as stated. They're compared with the published formula. The risk
  for a whole study is worked out exactly for a pair's first 500 wins and losses, with 2 to 1,000
  options, and simulated in studies of six options with ties and skips.
- Which circles are shown: that they're shortest, that they include every option on a circle in the
  recommended option's way, and that circles among the losers are left out. That's checked against a
  slow model on studies of up to six options, and against the graph library on 25.
- That the questions are well chosen: on simulated people who tie, skip, favor one side or go in
  circles. With ten options it needs under a third of the questions that taking pairs in turn does.
  An outright winner is found after a spell of skips, and when it's only mildly preferred. Questions
  that are open at once are spread over the pairs, whatever was reported before.
- That a study carries on from its JSON as it would have, with the same bounds and questions, and
  that malformed JSON is refused, and quickly if it names many options but leaves out their pairs.

## Can it panic?
A confidence that isn't strictly between 0 and 1 is a caller's mistake, and is checked at run time
where it's passed. Apart from that, and running out of memory, a caller can't in practice make a
study panic. `stet add` counts these without reading the claims:

| What it reports | Can a caller reach it? |
|-|-|
| 1 call of `panic`, in `Ledger.entry` | No. That's proved for each call in the table above, and for turning a study into its saved form and back. |
| 5 unproved guards | Only by counting past 2^56. They add one to a pair's wins, losses, ties, skips or showings. A restored count is at most 2^53, so it would take over 10^16 more calls. |
| 3 loops that may not terminate | No. They're in the search for circles, and each call in the table above is proved to end. |
