# pairwise
A Stet package that finds the option people like best, when all they can say is which of two they
prefer. It chooses which two to show next, recommends the option that beats the most others, and
shows any circle of preferences that prevents an outright winner. Give it a margin, and it stops
once the best option is good enough.

Add it to a program with `stet add PATH_TO_THIS_FOLDER local/pairwise`.

```stet
import local/pairwise { Answer, Pair, Study }

// Ask a person here. An answer is :first, :second, :tie or :skip.
fn ask(pair: Pair) -> Answer {
  if pair.first == "warm" { :first } else if pair.second == "warm" { :second } else { :tie }
}

fn main() {
  var study = Study.new(["flat", "warm", "bright"], margin: 0.1)

  // Always set a budget: an option that's always skipped can keep a study from ending, until you
  // take it out with `study.withdraw`.
  for _ in 0..200 {
    pair = study.next_pair() else break
    study.report(pair, ask(pair))
  }

  verdict = study.verdict()
  Console.print("Recommended: {verdict.option}")
  Console.print(match verdict.outcome {
    :outright_winner => "It's the outright winner."
    :good_enough => "It's good enough."
    :no_clear_winner(beaters) => "There's no clear winner: it loses to {beaters.join(", ")}."
    :unfinished => "The budget ran out, with a shortfall of {study.standings()[0].shortfall}."
  })

  for circle in study.circles() { Console.print("Circle: {circle}") }
}
```

That prints `Recommended: warm` and `It's good enough.`. demo/main.stet is a longer program, with
a listener whose preferences run in a circle.

| Call | What it does |
|-|-|
| `Study.new(options, confidence = 0.95, margin = 0.0)` | Starts a study of two or more different names. |
| `margin()`, `set_margin(margin)` | How small a difference doesn't matter. It can be changed at any time, and is saved with the study. |
| `next_pair()` | Returns the two options to show, in order, or none once the study is settled. Call it once for each showing. Several questions can be open at once. |
| `report(pair, answer)` | Records an answer. The pair can be one that you chose yourself, and its order is then yours to alternate. |
| `withdraw(option)` | Takes an option and its results out of the study, for good. The others keep their answers. |
| `verdict()` | The recommended `option`, and the first `outcome` that applies: `:outright_winner`, `:good_enough`, `:no_clear_winner(beaters)` or `:unfinished`. The beaters are the options that confidently beat it. |
| `standings()` | A row for each option, best first, so the recommended one leads. It has `option`, `win_count`, `is_good_enough`, `confidently_beats`, `confidently_beaten_by`, `level_with` and `shortfall`. |
| `recommendation()` | The option that beats the most others so far. It's a best guess at any time. |
| `outright_winner()` | The option that confidently beats every other, if there is one. |
| `circles()` | The circles that prevent an outright winner, such as `bright > bassy > warm > bright`. |
| `is_settled()` | Whether the recommended option is good enough, or is confidently beaten and can't be overtaken. |
| `tally(a, b)` | The wins, losses, ties and skips of a against b. |
| `bounds(a, b)` | Bounds on the chance that a is preferred to b, with a tie counting as half. |

A call fails with a `Problem` if a name is unknown or repeated, there are too few, or a margin isn't
from 0 up to but not including 0.5.

## Saving a study
To keep a study between sessions, use `json.encode(study)` and `json.decode_strict<Study>(text)`,
which refuses a save with an unknown field. Read your own data strictly too, if it holds a study.
Plain `json.decode` skips a misspelled field, which can make a false winner.

A save whose "start" is missing or null can't be told from an old save, so it loads. If options had
been withdrawn, its bounds are then too narrow, which can also make a false winner.

Saves from earlier versions load. If `stet check` reports `old-bytes` for a study after you upgrade,
accept it with `:same`.

A study can't know what was really seen, or by whom. So **save after asking too, and ask once for
each showing.** Otherwise people may see one order more than the other, and a liking for the first
side looks like a preference.
- Drawing every question twice, as a page that's rendered twice does, can make a false winner, with
  any number of options. It can make a false circle too.
- If you only ever save after a report, the reports alternate each pair's order. But everyone who
  asks between two reports gets the same question, in the same order. And once a save records that
  a pair was handed out, only asking moves its order on.

## Withdrawing an option
If an option turns out to be broken, withdraw it. You can at any time, so long as two are left.

```stet
fn drop_broken(edit study: Study, option: Str) {
  study.withdraw(option) catch problem {
    // That's :unknown_option, or else :too_few_options. The study is as it was.
    Console.print("Couldn't withdraw {option}: {problem}")
  }
}
```

The study goes on among the others, with its answers about them. Beating the withdrawn option or
losing to it no longer counts, so a withdrawal can settle a study or unsettle one. Its name is then
unknown, and can't be brought back. If a question about it is still open, expect the report to fail
with `:unknown_option`.

The other pairs' bounds don't narrow, so you can look at the results before you choose what to
withdraw. Where this page gives the answers that a pair needs, go by the number of options that the
study began with.

## Choosing a margin
Ask how often you could bear your choice losing to another option. If 60 to 40 is too close to
matter, use 0.1. If 70 to 30 is, use 0.2. A tie counts as half for each side.

- The **bar** is 0.5 minus the margin.
- An option is **good enough** when its lower bound against every other is above the bar. It may
  still be confidently beaten, but only by less than the margin.
- An undecided pair is **level** when both of its lower bounds are above the bar, and is otherwise
  **open**. Only open pairs are asked about. Reports or a smaller margin can reopen a level pair.
- An option's **shortfall** is 0.5 minus its lowest lower bound, or 0 if that's negative. Any larger
  margin would make it good enough. If your budget runs out, it says how much you might be giving
  up.

Halving the margin takes about four times the answers, or twice the ties. At the default confidence,
this many close a pair:

| Options | Margin | If they're all ties | If they split evenly, with no ties | At most |
|-:|-:|-:|-:|-:|
| 2 | 0.1 | 39 | 276 | 1,242 |
| 5 | 0.1 | 55 | 400 | 1,733 |
| 10 | 0.1 | 65 | 480 | 2,052 |
| 20 | 0.1 | 74 | 556 | 2,353 |
| 2 | 0.2 | 19 | 62 | 276 |
| 5 | 0.2 | 27 | 94 | 397 |
| 10 | 0.2 | 32 | 114 | 477 |
| 20 | 0.2 | 36 | 132 | 552 |

That's for each pair, and a study has to close at least the recommended option's pairs. If you're
unsure, start with 0.2, and lower it if there's budget left: no answer is lost. A study stops as
soon as it can, so with a margin it often calls an option good enough that would go on to win
outright.

With a margin above 0, a study whose questions are answered always ends. A skip isn't an answer, so
an option that's always skipped can still keep a study from ending, until you
[withdraw it](#withdrawing-an-option). With a margin of 0, so can a tie between the best option and
any other.

## How it decides
An option **beats** another if it has more wins than losses against it, and **confidently beats** it
if the lower bound is above 0.5. With the default confidence, there's at most a 5% chance that any
bound in a study is ever wrong, however often you look. That assumes that answers are independent,
that tastes don't change and, if someone favors one side, that they answer both orders as often. Two
people who take turns on one pair each see only one order, which can make a false winner.

It takes 10 straight wins to be confident with two options, 15 with five and 21 with twenty, and far
more answers if a pair is close. Ties are evidence that two options are close, and do little to hold
back a clear preference: with five options, 25 wins and 60 ties make a confident win.

The **champion** is an option that could still beat the most others, and has little evidence against
it. Its **challenger** is an opponent in an open pair that has a good chance against it and has
seldom been asked about.

A pair's **attention** is its answers, plus its showings and skips since the last of them,
which are its **misses**. A **round** runs from one answer in the study to the next, and once it's
over, a pair's misses in it count as one. So open questions are spread over the pairs, but a crawler
or an outage leaves almost no trace.

A pair that keeps being missed while others are answered is put off. The more often that happens to
every pair, the less a miss means, so visitors who leave at random cost few answers.

No open pair is dropped. A pair **could matter** if it's open, and one of its options has more
others that haven't confidently beaten it than any option has confident wins. If one of those falls
below about an eighth of their average attention, it's asked next.

Time and memory grow with the square of the number of options. Choosing a pair takes about 1 ms with
100 options, and 0.17 s with 1,000. The standings take up to 0.3 s with 1,000, and a withdrawal a
few milliseconds. Finding circles can grow with the cube: it can take half a second with 1,000
options.

## What's proved
Two gaps apply to all of these rules:
- They take the bounds as given. A confident win is proved to have more wins than losses. That
  enough answers make a pair decided or level, and how seldom a bound is wrong, are only tested.
- Those about saving and restoring cover the data that's saved. Writing it as JSON and reading that
  back are only tested.

**Answers and settings**
- One option's wins against another are that one's losses, and their ties are the same.
- A study starts with no results. A report adds one to the right count of the right pair, and
  changes no other. A refused report changes nothing.
- Neither a skip nor a call of `next_pair` changes any wins, losses, ties or bounds. The
  recommendation, outright winner, circles, `is_settled`, verdict and standings stay as they were.
- A margin is accepted exactly when it's at least 0 and less than 0.5, and a refused one changes
  nothing. Changing it changes no count, bound, recommendation, outright winner, circle or pair's
  order of showing. Asking and reporting leave it as it is.
- A study keeps the confidence that it was started with.

**Results**
- An option is called the outright winner exactly when it confidently beats every other. It's then
  the recommended option, the study is settled, and no circle is shown.
- No option beats more others than the recommended one does. A draw goes to the one with more
  confident wins, then to the one whose estimated chances against the others add up to more, and
  then to the earlier one. Sums less than a billionth apart may count as equal. That's proved of
  sums whose terms are rounded to about 20 places. The formula for an estimated chance, and that
  this rounding never splits an exact draw, are only tested.
- Every circle that's shown has three or more different options, each confidently beating the next
  and the last beating the first. If every option is confidently beaten, a circle is shown. If the
  recommended option isn't confidently beaten, no circle is shown.
- The verdict gives the recommended option and the first outcome that applies. It's unfinished
  exactly when the study isn't settled. With no clear winner, it names just the options that
  confidently beat the recommended one.
- The standings have each option once, ordered by the rule for the recommendation, so that the
  recommended one is first. Each row follows from the tallies and bounds as described above.

**Settling**
- A study is settled exactly when the recommended option is good enough, or is confidently beaten
  and can't be overtaken. It can't be overtaken if no option would beat more others than it does,
  however the open pairs turned out. A level pair counts as it stands.
- If a study settles with an outright winner or with no clear winner, more answers can't make
  another option beat more others than the recommended one. That holds only while no option is
  withdrawn, and no decided or level pair changes who's ahead.
- With a margin of 0, no pair is level, and only an outright winner is good enough. If such a study
  settles without an outright winner, it shows a circle, and the first starts at the recommended
  option.

**Questions**
- `next_pair` only returns an open pair, and returns none exactly when the study is settled.
- Each time that `next_pair` returns the same two options, they're the other way round, whatever
  was asked, reported or withdrawn in between, and whatever margins were set.
- So they are if, from the start, every question is drawn from a copy, and the study gets one report
  for each before the next is drawn. A report moves its own pair's order on until that pair is first
  handed out, and no order after that.
- No pair is asked about without limit while one that could matter waits. What's proved is a loose
  limit on the study's own counts: with n options, if a pair that could matter has an attention
  of k, `next_pair` returns one whose count is under 8n²(k + 1). Each showing and each skip adds one
  to its own pair's count and no other. An answer clears its own pair's misses, and leaves each
  other pair one miss for the round, if it had any. That these together give every such pair its
  turn is only tested, and so is how soon a winner is found.

**Withdrawing**
- Withdrawing an unknown name is refused as unknown. Otherwise, withdrawing one of the last two is
  refused as too few. A refusal changes nothing.
- Any other withdrawal removes just that option, and keeps the others in order. Their pairs keep
  their tallies, bounds and order of showing, and the study keeps its margin. The other rules here
  then hold among the options that are left.
- A withdrawn option never comes back, even after restoring. It's in no later question, accepted
  report, recommendation, outright winner, circle, verdict or standings.

**Saving**
- A restored study has the same options, confidence, margin, tallies, misses and order of showing,
  and the same bounds and conclusions.
- Once its JSON has been read, a save is refused exactly when it has too few options or a repeated
  one, doesn't have one entry for each pair, or has a count above 2^53, or when its record of where
  the options stood before any withdrawal doesn't match them.

## What's only tested
- That the bounds are as reliable as stated. Without ties they equal the published formula, and with
  ties they're never wider. The inequality that lets a tie narrow them, which bounds.stet explains,
  is checked on a grid. The risk for a whole study is worked out exactly for a pair's first 500 wins
  and losses, with 2 to 1,000 options, and for its first 100 to 1,000 answers when 10% to 99% are
  ties. It's simulated in studies of six options with ties and skips, and in studies of twelve where
  all but the luckiest pair are withdrawn.
- That enough answers close a pair at any margin above 0, and so that a study whose questions are
  answered ends. The table above is tested too, and margins down to 0.001.
- Which circles are shown: that they're shortest, that they include every option on a circle in the
  recommended option's way, and that circles among the losers are left out. That's checked against a
  slow model on studies of up to six options, and against the graph library on 25.
- That the questions are well chosen: on simulated people who tie, skip, favor one side or go in
  circles. With ten options it needs under a third of the questions that taking pairs in turn does.
  An outright winner is found when it's only mildly preferred. Questions that are open at once are
  spread over the pairs, whatever was reported before.
- That missed questions cost few answers. The simulated studies need at most 1.5 times their usual
  answers after one outage of up to 2,000, and their median is within that too if up to 95% of the
  questions are dropped at random. An option that goes on being skipped or left unanswered is put
  off.
- That a study carries on from its JSON as it would have, with the same bounds and questions, and
  that malformed JSON is refused, and quickly if it names many options but leaves out their pairs.
  That includes refusing a save with a bad margin or an unknown field, and reading one from before
  there were margins or withdrawals.

## Can it panic?
A confidence that isn't strictly between 0 and 1 is a caller's mistake, and is checked at run time
where it's passed. Apart from that, and running out of memory, a caller can't in practice make a
study panic. `stet add` counts these without reading the claims:

| What it reports | Can a caller reach it? |
|-|-|
| A call of `panic` in `Ledger.entry` | No. That's proved for each call in the table above, and for turning a study into its saved form and back. |
| A call of `panic` in `DatedMisses.end_streak`, and 8 unproved guards | Only by counting past 2^56. They add to a pair's wins, losses, ties, skips, showings or misses, or to the study's rounds. A restored count is at most 2^53, so it would take over 10^16 more calls. |
| 3 loops that may not terminate | No. They're in the search for circles, and each call in the table above is proved to end. |
