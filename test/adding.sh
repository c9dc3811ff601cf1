#!/bin/sh
# Adds the package to a new program, as a user would, and tries the README's example there.
set -eu

package=$PWD
program=$(mktemp -d)
trap 'rm -rf "$program"' EXIT
cd "$program"

give_up() {
  echo "$1" >&2
  cat report >&2
  exit 1
}

stet new . tool empty > report 2>&1 || give_up "couldn't start a program"
stet add "$package" school/bestratio > report 2>&1 || give_up "couldn't add the package"
if grep -Eqi 'guard|panic|loop|terminate' report; then
  give_up "the README says that every call ends and none panics, but users are warned otherwise"
fi

rm -f src/*
sed -n '/^```stet$/,/^```$/p' "$package/README.md" | grep -v '^```' > src/main.stet
stet run src/main.stet > printed 2> report || give_up "the README's example doesn't run"
diff - printed > report <<END || give_up "the README's example prints something else"
[1] 27/40
[0] 1/2
0: 101/220 to 101/220
1: 1/2 to 27/40
2: 4/5 to 4/5
END

# The package says `must not panic`, so a program that says so too has to be able to use it.
printf 'must not panic\n\n%s\n' "$(cat src/main.stet)" > src/main.stet
stet prove --thorough > report 2>&1 || give_up "the README's example is refused if it must not panic"

# A caller's compiler proves the package's guards again, and may not manage all that ours does.
# So the strictest program has to be able to use every function, with any arguments.
cat > src/main.stet <<END
must not panic
must terminate

import school/bestratio { Goal, Item, Limit }

pub fn chosen(items: [Item], drops: Int, limits: [Limit], goal: Goal) -> Text {
  choice = bestratio.choose(items, drops, limits, goal) catch refusal { return "{refusal}" }
  "{choice.ratio}"
}

pub fn has_spread(items: [Item], limits: [Limit]) -> Bool {
  rows = bestratio.ranges(items, limits) catch _ { return false }
  rows.any(row => row.lowest.is_below(row.highest))
}

fn main() { Console.print("{chosen([], 0, [], :highest)} {has_spread([], [])}") }
END
stet doc "$package/bestratio.stet" --quiet > report 2>&1 || give_up "couldn't list the functions"
for name in $(sed -En 's/^pub fn ([A-Za-z]+\.)?([a-z_0-9]+).*/\2/p' report); do
  grep -q "\.$name(" src/main.stet || give_up "the strict program has to call $name too"
done
stet prove --thorough > report 2>&1 || give_up "a program that must not panic is refused"

# `==` would go wrong on a ratio that a caller could write out in other terms.
cat > src/main.stet <<END
import school/bestratio { Ratio }

fn main() { Console.print("{Ratio { numerator: 2, denominator: 4 }}") }
END
if stet check > report 2>&1; then give_up "a caller can make a ratio of their own"; fi
grep -q private-field report || give_up "making a ratio was refused for another reason"
