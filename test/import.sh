#!/bin/sh
# Adds the package to an empty program, as README.md says to, and runs README.md's example.
# `stet add` proves some of the claims again there, without this project's saved proofs.
set -eu

package=$PWD
program=$(mktemp -d)
trap 'rm -rf "$program"' EXIT
cd "$program"

stet new . tool empty >/dev/null
stet add "$package" local/pairwise
awk '/^```$/ { inside = 0 } inside; /^```stet$/ { inside = 1 }' "$package/README.md" >src/main.stet
test "$(stet run src/main.stet)" = "Recommended: warm
It's good enough."

# Loads saves by the call that README.md shows: a good one, two with a misspelled field, and one
# from before there were margins.
load=$(grep -o 'json\.[a-z_]*<Study>' "$package/README.md" | sort -u)
cat >src/main.stet <<END
import json
import local/pairwise { Study }

const save = \`{"options":["b","d"],"confidence":0.95,"margin":0,\`
  + \`"start":{"option_count":5,"places":[1,3]},\`
  + \`"pairs":[[],[{"wins":12,"losses":0,"ties":0,"skips":0,"showings":0}]]}\`

fn outcome(text: Str) -> Text {
  study = $load(text) catch _ { return "refused" }
  verdict = study.verdict()
  "{verdict.option}, {if verdict.outcome is :unfinished { "unfinished" } else { "settled" }}"
}

fn main() {
  Console.print(outcome(save))
  Console.print(outcome(save.replace(\`"start"\`, \`"strat"\`)))
  Console.print(outcome(save.replace(\`"margin"\`, \`"margn"\`)))
  Console.print(outcome(save.replace(\`"margin":0,"start":{"option_count":5,"places":[1,3]},\`, "")))
}
END
stet run src/main.stet >outcomes
diff - outcomes <<END
b, unfinished
refused
refused
b, settled
END
