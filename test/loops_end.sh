#!/bin/sh
# Checks that the package's users are told of no loop that may not terminate. What they're told
# comes from a quicker search than `stet prove` makes, so `claim terminates` doesn't ensure it.
set -eu

work=$(mktemp -d)
trap 'rm -rf "$work"' EXIT

# Runs a command, which has to pass and to say nothing of such a loop.
expect_no_warning() {
  "$@" > "$work/said" 2>&1 || { cat "$work/said"; exit 1; }
  if grep 'may.not.terminate' "$work/said"; then exit 1; fi
}

for module in $(grep -l '^pub module' *.stet); do
  expect_no_warning stet check -v "$module"
done

# Adding the package can count a loop that the check leaves to `stet prove`. The copy that's added
# lacks the line on panics, for which `stet add` would spend minutes proving the claims again.
for file in *.stet */*.stet; do
  mkdir -p "$work/package/$(dirname "$file")"
  sed '/^must only panic explicitly$/d' "$file" > "$work/package/$file"
done

stet new "$work/program" tool empty > /dev/null
cd "$work/program"
expect_no_warning stet add "$work/package" local/lockstep
