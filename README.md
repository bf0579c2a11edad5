# pairwise
A Stet package that finds the option people like best, when all they can say is which of two they
prefer. It chooses which two to show next, recommends the option that beats the most others, and
shows any circle of preferences that prevents an outright winner.

Add it to a program with `stet add PATH_TO_THIS_FOLDER local/pairwise`.

```stet
import local/pairwise { Answer, Pair, Study }

// Ask a person here. An answer is :first, :second, :tie or :skip.
fn ask(pair: Pair) -> Answer {
  if pair.first == "warm" { :first } else if pair.second == "warm" { :second } else { :tie }
}

fn main() {
  var study = Study.new(["flat", "warm", "bright"])

  // Always set a budget: if the best two are equally good, a study may never settle.
  for _ in 0..200 {
    pair = study.next_pair() else break
    study.report(pair, ask(pair))
  }

  Console.print("Recommended: {study.recommendation()}")
  Console.print("Outright winner: {study.outright_winner() else "none"}")
  for circle in study.circles() { Console.print("Circle: {circle}") }
}
```

That prints `Recommended: warm` and `Outright winner: warm`. demo/main.stet is a longer program, with
a listener whose preferences run in a circle.

| Call | What it does |
|-|-|
| `Study.new(options, confidence = 0.95)` | Starts a study of two or more different names. |
| `next_pair()` | Returns the two options to show, in order, or none once the study is settled. Several questions can be open at once. |
| `report(pair, answer)` | Records an answer. The pair can be one that you chose yourself. |
| `recommendation()` | The option that beats the most others so far. It's a best guess at any time. |
| `outright_winner()` | The option that confidently beats every other, if there is one. |
| `circles()` | The circles that prevent an outright winner, such as `bright > bassy > warm > bright`. |
| `is_settled()` | Whether no option can overtake the recommended one, which either wins outright or is caught in a circle. |
| `tally(a, b)` | The wins, losses, ties and skips of a against b. |
| `bounds(a, b)` | Bounds on the chance that a is preferred to b, with a tie counting as half. |

A call fails with a `Problem` if a name is unknown or repeated, or there are too few. To keep a study
between sessions, use `json.encode(study)` and `json.decode<Study>(text)`.

## How it decides
An option **beats** another if it has more wins than losses against it, and **confidently beats** it
if the lower bound is above 0.5. With the default confidence, there's at most a 5% chance that any
bound in a study is ever wrong, however often you look. That assumes that answers are independent
and that tastes don't change. It takes 10 straight wins to be confident with two options, 15 with
five and 21 with twenty, and far more answers if a pair is close.

The **champion** is an option that could still beat the most others, and has little evidence against
it. Its **challenger** is an undecided opponent that has a good chance against it and has seldom been
asked about. A pair that's mostly skipped is put off while there's anything else to ask.

Time and memory grow with the square of the number of options. Choosing a pair takes about 0.3 ms
with 100 options, and 0.1 s with 1,000. With 1,000, finding circles can take a second.

## What's proved
- One option's wins against another are that one's losses, and their ties are the same.
- A study starts with no results. A report adds one to the right count of the right pair, and
  changes no other. A skip changes no wins, losses or ties, and a refused report changes nothing.
- An option is called the outright winner exactly when its lower bound against every other is above
  0.5, and it then has more wins than losses against each.
- Each time that `next_pair` returns the same two options, they're the other way round, whatever
  was asked or reported in between.
- No option beats more others than the recommended one does.
- `next_pair` never returns a pair that's confidently decided, changes no results, and returns none
  exactly when `is_settled` is true.

## What's only tested
- That the bounds are as reliable as stated: against the published formula, and by simulation.
- The circles and `is_settled`: against a slow model, on every small study of a few kinds of result
  and on generated ones of six options.
- That the questions are well chosen: on simulated people who tie, skip, favor one side or go in
  circles. With ten options it needs under a third of the questions that taking pairs in turn does.
- That a saved study carries on as it would have, with its order of showing, and that a malformed
  one is refused.

A confidence that isn't strictly between 0 and 1 is a caller's mistake, and is checked at run time.
