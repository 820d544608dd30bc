#!/bin/sh
# Adds the package to a new program, and checks what that costs its author: the guards that they're
# told of, and the proofs that their own builds have to do.
set -eu
package=$(pwd)
work=$(mktemp -d)
trap 'rm -rf "$work"' EXIT
cd "$work"
stet new caller tool empty >/dev/null
cd caller

stet add "$package" local/allbut >../added 2>&1
guards=$(sed -n 's/.* has \([0-9]*\) unproved guard.*/\1/p' ../added)
if [ -z "$guards" ] || [ "$guards" -gt 15 ] || grep -q 'may not terminate' ../added; then
  cat ../added
  echo "expected a report of at most 15 guards, and of no loops"
  exit 1
fi

cat >src/main.stet <<'END'
import local/allbut

fn main() {
  items = [3, 9, 4]
  for omissions in [allbut.each_group(items, n => n % 2), allbut.each_set(items, [[1, 2]])] {
    Console.print("{omissions.combine(0, max).influential()}")
    Console.print("{omissions.combine_by(n => n / 2, 0, max).without}")
    Console.print("{omissions.fold_in_order(0, (edit sum, n) => sum += n).without}")
    Console.print("{omissions.fold_any_order(0, (edit sum, n) => sum += n).without}")
    for outcome in [
      omissions.search_combine(0, max, (a, b) => a != b),
      omissions.must_stay(label => label == 0).search_combine(0, max, (a, b) => a != b),
      omissions.search_combine_by(n => n / 2, 0, max, (a, b) => a != b),
      omissions.search_fold_in_order(0, (edit sum, n) => sum += n, (a, b) => a != b),
      omissions.search_fold_any_order(0, (edit sum, n) => sum += n, (a, b) => a != b),
    ] {
      if outcome is some(found) { Console.print("{found.labels}") }
    }
  }
}
END

# A caller has to prove a `proved require` on any `pub` function, which here takes minutes.
stet prove >../proved 2>&1
if grep -q '^Proved' ../proved; then
  cat ../proved
  echo "a caller had to prove the package's claims: a function that's pub should be internal"
  exit 1
fi
