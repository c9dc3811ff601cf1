#!/bin/sh
# Adds the package to a new program, as a user would, and tries the README's examples there.
set -eu

package=$PWD
program=$(mktemp -d)
trap 'rm -rf "$program"' EXIT
cd "$program"

give_up() {
  echo "$1" >&2
  cat report >&2
  exit 1
}

stet new . tool empty > report 2>&1 || give_up "couldn't start a program"
stet add "$package" school/bestratio > report 2>&1 || give_up "couldn't add the package"
if grep -Eqi 'guard|panic|loop|terminate' report; then
  give_up "the README says that every call ends and none panics, but users are warned otherwise"
fi

# Runs one of the README's examples, counted from 1, and compares what it prints with the input.
try_example() {
  cat > expected
  awk -v wanted="$1" '/^```$/ { inside = 0 } inside; /^```stet$/ { inside = ++seen == wanted }' \
    "$package/README.md" > src/main.stet
  stet run src/main.stet > printed 2> report || give_up "the README's example $1 doesn't run"
  diff expected printed > report || give_up "the README's example $1 prints something else"

  # The package says `must not panic`, so a program that says so too has to be able to use it.
  printf 'must not panic\n\n%s\n' "$(cat src/main.stet)" > src/main.stet
  stet prove --thorough > report 2>&1 || give_up "example $1 is refused if it must not panic"
}

rm -f src/*
try_example 1 <<END
[1] 27/40
[0] 1/2
0: 101/220 to 101/220
1: 1/2 to 27/40
2: 4/5 to 4/5
END

try_example 2 <<END
[2] 81/100
homework: 9/20
exam: 9/10
0: 69/100 to 69/100
1: 57/100 to 81/100
2: 12/25 to 9/10
END

try_example 3 <<END
[1] 56/115
[0, 1] 46/65
at least 1 of the items must be dropped
END

# A caller's compiler proves the package's guards again, and may not manage all that ours does.
# So the strictest program has to be able to use every function, with any arguments.
cat > src/main.stet <<END
must not panic
must terminate

import school/bestratio { Goal, Item, Limit, Weight }

pub fn chosen(items: [Item], drops: Int, limits: [Limit], goal: Goal) -> Text {
  choice = bestratio.choose(items, drops, limits, goal) catch refusal { return "{refusal}" }
  "{choice.ratio}"
}

pub fn has_spread(items: [Item], limits: [Limit]) -> Bool {
  rows = bestratio.ranges(items, limits) catch _ { return false }
  rows.any(row => row.lowest.is_below(row.highest))
}

pub fn graded(items: [Item], weights: [Weight], drops: Int, limits: [Limit], goal: Goal) -> Text {
  choice = bestratio.choose_weighted(items, weights, drops, limits, goal) catch refusal {
    return "{refusal}"
  }

  "{choice.grade}"
}

pub fn has_weighted_spread(items: [Item], weights: [Weight], limits: [Limit]) -> Bool {
  rows = bestratio.ranges_weighted(items, weights, limits) catch _ { return false }
  rows.any(row => row.lowest.is_below(row.highest))
}

fn main() {
  Console.print("{chosen([], 0, [], :highest)} {has_spread([], [])}")
  Console.print("{graded([], [], 0, [], :highest)} {has_weighted_spread([], [], [])}")
}
END
stet doc "$package/bestratio.stet" --quiet > report 2>&1 || give_up "couldn't list the functions"
for name in $(sed -En 's/^pub fn ([A-Za-z]+\.)?([a-z_0-9]+).*/\2/p' report); do
  grep -q "\.$name(" src/main.stet || give_up "the strict program has to call $name too"
done
stet prove --thorough > report 2>&1 || give_up "a program that must not panic is refused"

# `==` would go wrong on a ratio that a caller could write out in other terms.
cat > src/main.stet <<END
import school/bestratio { Ratio }

fn main() { Console.print("{Ratio { numerator: 2, denominator: 4 }}") }
END
if stet check > report 2>&1; then give_up "a caller can make a ratio of their own"; fi
grep -q private-field report || give_up "making a ratio was refused for another reason"

# The same goes for a grade.
cat > src/main.stet <<END
import big { Integer }
import school/bestratio { Grade }

fn main() {
  Console.print("{Grade { numerator: Integer.from_int(2), denominator: Integer.from_int(4) }}")
}
END
if stet check > report 2>&1; then give_up "a caller can make a grade of their own"; fi
grep -q private-field report || give_up "making a grade was refused for another reason"
