# pairwise
People can rarely score a layout or a sound setting, but they can say which of two they like. This
Stet package finds their favorite from answers of that kind. It chooses which two options to show
next, recommends the one that beats the most others, and tells you when you can stop asking. If
preferences run in a circle, so that nothing can win outright, it shows you the circle.

## Your first study
Add the package to a program with `stet add PATH_TO_THIS_FOLDER local/pairwise`. Then start a study
with your options, and keep asking it for a pair and reporting what was said.

```stet
import local/pairwise { Answer, Pair, Study }

// Ask a person here. An answer is :first, :second, :tie or :skip.
fn ask(pair: Pair) -> Answer {
  if pair.first == "warm" { :first } else if pair.second == "warm" { :second } else { :tie }
}

fn main() {
  var study = Study.new(["flat", "warm", "bright"], margin: 0.1)

  // Always set a budget, since some studies never end by themselves.
  for _ in 0..200 {
    pair = study.next_pair() else break
    study.report(pair, ask(pair))
  }

  verdict = study.verdict()
  Console.print("Recommended: {verdict.option}")
  Console.print(match verdict.outcome {
    :outright_winner => "It's the outright winner."
    :good_enough => "It's good enough."
    :no_clear_winner(beaters) => "There's no clear winner: it loses to {beaters.join(", ")}."
    :unfinished => "The budget ran out, with a shortfall of {study.standings()[0].shortfall}."
  })

  for circle in study.circles() { Console.print("Circle: {circle}") }
}
```

That prints `Recommended: warm` and `It's good enough.`. demo/main.stet is a longer example.

### Reading the verdict
The recommended option is the one that beats the most others so far, by having more wins than losses
against them. That's only a best guess, so the study also keeps bounds on each option's chance of
being preferred to each other, counting a tie as half. An option confidently beats another once its
lower bound is above 0.5. The verdict gives the first of these outcomes that applies:

- It's the **outright winner** if it confidently beats every other option.
- It's **good enough** if all its lower bounds are above 0.5 minus your margin. With a margin of
  0.1, it's sure to be preferred to each other option over 40% of the time, though it may still lose
  narrowly.
- There's **no clear winner** if it's confidently beaten, and the pairs that are still open can't
  put another option ahead. Look at the standings then, since they may show another option that's
  good enough.
- Otherwise the study is **unfinished**. Its shortfall says how much you might give up by stopping,
  and any margin above that would make the option good enough.

With any of the first three, the study is settled, and has no more questions.

### Some studies never end
With a margin above 0, a study whose questions are answered always ends. But a skip isn't an answer,
so at any margin, an option or even one pair that's always skipped can keep a study going, until you
withdraw an option. With a margin of 0, so can a tie between two options, even two that aren't the
best.

### Avoiding a false winner
By default, there's at most a 5% chance that any bound in a study is ever wrong, however often you
look. That assumes that answers are independent, and that tastes don't change.

Some people favor one side, so each pair is shown in each order by turns. That only helps if they
answer both orders as often, and a study can't know what was really seen, or by whom. So **call
`next_pair` once for each showing, and show the pair in the order given.** A page that draws every
question twice can make a false winner or a false circle, with any number of options. A false winner
can also come from every other showing of a pair going unanswered, or from two people who take turns
on one pair, since each sees only one order.

## The calls
| Call | What it does |
|-|-|
| `Study.new(options, confidence = 0.95, margin = 0.0)` | Starts a study of two or more different names. |
| `next_pair()` | Returns the two options to show, in order, or none once the study is settled. Several questions can be open at once. |
| `report(pair, answer)` | Records an answer. The pair can be one that you chose yourself, and its order is then yours to alternate. |
| `verdict()` | Gives the recommended `option` and its `outcome`. The beaters are the options that confidently beat it. |
| `standings()` | Gives a row for each option, best first, with `option`, `win_count`, `is_good_enough`, `confidently_beats`, `confidently_beaten_by`, `level_with` and `shortfall`. |
| `recommendation()` | Gives the option that beats the most others so far. |
| `outright_winner()` | Gives the option that confidently beats every other, if there is one. |
| `circles()` | Gives the circles that prevent an outright winner, such as `bright > bassy > warm > bright`. |
| `is_settled()` | Says whether the study has enough answers. |
| `tally(a, b)` | Gives the wins, losses, ties and skips of a against b. |
| `bounds(a, b)` | Gives the bounds on the chance that a is preferred to b. |
| `margin()`, `set_margin(margin)` | Reads or changes the margin, at any time. |
| `withdraw(option)` | Takes an option and its results out of the study, for good. |

A call fails with a `Problem` if a name is unknown or repeated, there are too few options, or a
margin isn't at least 0 and less than 0.5. A confidence that isn't strictly between 0 and 1 panics.

## Choosing a margin
Ask how often you could bear your choice losing to another option. If 60 to 40 is too close to
matter, use 0.1, and if 70 to 30 is, use 0.2. If you're unsure, start with 0.2, and lower it if
there's budget left, since no answer is lost. A study stops as soon as it can, so it often calls an
option good enough that would go on to win outright.

A pair is open, and may be asked about, until one option confidently beats the other, or both lower
bounds are above 0.5 minus the margin, which makes it level. A clear preference is soon decided: it
takes 10 straight wins with two options, 15 with five and 21 with twenty. A close pair takes this
many answers, and a study has to close at least the recommended option's pairs:

| Options | Margin | If they're all ties | If they split evenly, with no ties | At most |
|-:|-:|-:|-:|-:|
| 2 | 0.1 | 39 | 276 | 1,242 |
| 5 | 0.1 | 55 | 400 | 1,733 |
| 10 | 0.1 | 65 | 480 | 2,052 |
| 20 | 0.1 | 74 | 556 | 2,353 |
| 2 | 0.2 | 19 | 62 | 276 |
| 5 | 0.2 | 27 | 94 | 397 |
| 10 | 0.2 | 32 | 114 | 477 |
| 20 | 0.2 | 36 | 132 | 552 |

## Saving a study
Save with `json.encode(study)`, and load with `json.decode_strict<Study>(text)`, which refuses an
unknown field. Read your own data strictly too, if it holds a study. Plain `json.decode` skips a
misspelled field, which can make a false winner. So can a save that loses its "start" after a
withdrawal: if that's missing or null, it loads as an old save would, with bounds that are too
narrow.

**Save after asking, as well as after a report.** If you only ever save after a report, the reports
alternate each pair's order, but everyone who asks between two reports gets the same question in the
same order. And once a save records that a pair was handed out, only asking moves its order on.

Saves from earlier versions load. If `stet check` reports `old-bytes` for a study after you upgrade,
accept it with `:same`.

## Withdrawing an option
If an option turns out to be broken, you can withdraw it, so long as two are left. The others keep
their answers, but results against it no longer count, so that can settle a study or unsettle one.
It can't be brought back, and a late report about it fails with `:unknown_option`.

The other pairs' bounds don't narrow, so you can look at the results before you choose what to
withdraw. They still need as many answers as they did with all the options.

## How it chooses a question
The study picks a champion that could still beat the most others, and has little evidence against
it. It sets that against a challenger that has a good chance and has seldom been asked about. A pair
that people keep skipping is put off, but never dropped, and an outage or visitors who leave at
random cost few answers.

Time and memory grow with the square of the number of options. Choosing a pair takes about 1 ms with
100 options, and 0.17 s with 1,000. Finding circles can grow with the cube, and can take half a
second with 1,000.

## What's proved
These hold for every study. The proofs take the bounds as given, except that a confident win is
proved to have more wins than losses.

- One option's wins against another are that one's losses, and their ties are the same. A report
  adds one to the right count of the right pair, and a refused call changes nothing.
- Skipping and asking change no wins, losses, ties, bounds or conclusions. Changing the margin
  changes no count, bound, recommendation, outright winner, circle or order of showing.
- An option is called the outright winner exactly when it confidently beats every other. It's then
  the recommended option, the study is settled, and no circle is shown.
- No option beats more others than the recommended one does. A draw goes to more confident wins,
  then to the larger sum of estimated chances against the others, and then to the earlier option.
  Sums less than a billionth apart may count as equal.
- The verdict and the standings follow from the tallies and bounds as described above, and there's a
  question exactly when the study isn't settled. It's always about an open pair.
- If a study settles with an outright winner or no clear winner, more answers can't put another
  option ahead on wins, unless an option is withdrawn or a decided or level pair changes who leads
  it.
- Every circle that's shown is real, and one is shown if every option is confidently beaten, or if a
  study with a margin of 0 settles without an outright winner.
- Each time that a study hands out the same pair, it's the other way round, whatever happened in
  between. That also holds if, from the start, you draw each question from a copy, and report once
  on it before you draw the next.
- There's a loose limit on how far one pair gets ahead. If a pair that could still change the result
  has had k questions, the one that's chosen has had fewer than 8n²(k + 1), where n is the number of
  options. That's by the study's own count, which forgets some unanswered questions.
- A withdrawal removes just that option, which is in no later question or result. The other pairs
  keep their tallies, bounds and order of showing.
- The data that's saved gives back the same options, settings, counts, order of showing and
  conclusions. It's refused exactly when it has too few options or a repeated one, pairs or a
  "start" that don't match them, or a count above 2^53.
- Every call in the table ends, and given a valid confidence, none panics unless a count passes 2^56
  or memory runs out. `stet add` doesn't read those claims, so it still reports 3 calls of `panic`,
  7 unproved guards and 3 loops that may not end.

## What's only tested
- The bounds are as reliable as stated. They're compared with the published formula, and the risk of
  a wrong one is worked out exactly for a pair's first 100 to 1,000 answers, and simulated for whole
  studies with ties, skips and withdrawals.
- Enough answers close a pair, so that a study with a margin ends, and the numbers of answers above
  are right.
- An estimated chance follows its formula, and rounding never splits an exact draw.
- The circles that are shown are shortest ones, take in every option on a circle in the recommended
  option's way, and leave out circles among the losers.
- The questions are well chosen, and every pair that could matter gets its turn. With ten options,
  simulated people need under a third of the questions that taking pairs in turn does.
- Missed questions cost few answers. Simulated studies need at most 1.5 times their usual answers
  after one outage of up to 2,000 questions, and so does the median study if up to 95% of questions
  are dropped at random.
- A study that's written as JSON and read back carries on as it would have. Older saves load, and
  damaged JSON, a bad margin and an unknown field are refused.

## Working on the package
`stet prove` proves the claims. `stet test` runs the tests beside each module, and those in tests/,
which use the package as a caller does. test/ is different: it holds scripts, which run as real
programs, and only with `stet test --scripts`. AGENTS.md says what each file is for, and NOTES.md
has the rules that a change has to keep.
