#!/bin/sh
# Adds the package to a new program, as a user would, and tries the README's examples there.
set -eu

package=$PWD
program=$(mktemp -d)
trap 'rm -rf "$program"' EXIT
cd "$program"

give_up() {
  echo "$1" >&2
  cat report >&2
  exit 1
}

stet new . tool empty > report 2>&1 || give_up "couldn't start a program"
stet add "$package" school/bestratio > report 2>&1 || give_up "couldn't add the package"
if grep -Eqi 'guard|panic|loop|terminate' report; then
  give_up "the README says that every call ends and none panics, but users are warned otherwise"
fi

# Prints one of the README's blocks of this kind, counted from 1.
readme_block() {
  awk -v fence="\`\`\`$1" -v wanted="$2" \
    '/^```$/ { inside = 0 } inside; $0 == fence { inside = ++seen == wanted }' "$package/README.md"
}

# Runs one of the README's examples, and compares what it prints with what the README shows.
try_example() {
  readme_block stet "$1" > src/main.stet
  readme_block text "$1" > expected
  stet run src/main.stet > printed 2> report || give_up "the README's example $1 doesn't run"
  diff expected printed > report || give_up "the README's example $1 prints something else"

  # The package says `must not panic`, so a program that says so too has to be able to use it.
  printf 'must not panic\n\n%s\n' "$(cat src/main.stet)" > src/main.stet
  stet prove --thorough > report 2>&1 || give_up "example $1 is refused if it must not panic"
}

rm -f src/*
for example in 1 2 3; do try_example $example; done

# A caller's compiler proves the package's guards again, and may not manage all that ours does.
# So the strictest program has to be able to use every function, with any arguments.
cat > src/main.stet <<END
must not panic
must terminate

import school/bestratio { Goal, Item, Limit, Weight }

pub fn chosen(items: [Item], drops: Int, limits: [Limit], goal: Goal) -> Text {
  choice = bestratio.choose(items, drops, limits, goal) catch refusal { return "{refusal}" }
  "{choice.ratio}"
}

pub fn has_spread(items: [Item], limits: [Limit]) -> Bool {
  rows = bestratio.ranges(items, limits) catch _ { return false }
  rows.any(row => row.lowest.is_below(row.highest))
}

pub fn graded(items: [Item], weights: [Weight], drops: Int, limits: [Limit], goal: Goal) -> Text {
  choice = bestratio.choose_weighted(items, weights, drops, limits, goal) catch refusal {
    return "{refusal}"
  }

  "{choice.grade}"
}

pub fn has_weighted_spread(items: [Item], weights: [Weight], limits: [Limit]) -> Bool {
  rows = bestratio.ranges_weighted(items, weights, limits) catch _ { return false }
  rows.any(row => row.lowest.is_below(row.highest))
}

fn main() {
  Console.print("{chosen([], 0, [], :highest)} {has_spread([], [])}")
  Console.print("{graded([], [], 0, [], :highest)} {has_weighted_spread([], [], [])}")
}
END
stet doc "$package/bestratio.stet" --quiet > report 2>&1 || give_up "couldn't list the functions"
for name in $(sed -En 's/^pub fn ([A-Za-z]+\.)?([a-z_0-9]+).*/\2/p' report); do
  grep -q "\.$name(" src/main.stet || give_up "the strict program has to call $name too"
done
stet prove --thorough > report 2>&1 || give_up "a program that must not panic is refused"

# `==` would go wrong on a ratio that a caller could write out in other terms.
cat > src/main.stet <<END
import school/bestratio { Ratio }

fn main() { Console.print("{Ratio { numerator: 2, denominator: 4 }}") }
END
if stet check > report 2>&1; then give_up "a caller can make a ratio of their own"; fi
grep -q private-field report || give_up "making a ratio was refused for another reason"

# The same goes for a grade.
cat > src/main.stet <<END
import big { Integer }
import school/bestratio { Grade }

fn main() {
  Console.print("{Grade { numerator: Integer.from_int(2), denominator: Integer.from_int(4) }}")
}
END
if stet check > report 2>&1; then give_up "a caller can make a grade of their own"; fi
grep -q private-field report || give_up "making a grade was refused for another reason"
