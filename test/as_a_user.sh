#!/bin/sh
# Adds the package to a new project, and tries README.md's code there, as a user would.
set -eu

. test/new_project.sh
if grep -q "may not terminate" said; then give_up "users are warned of a loop"; fi

# README.md's two blocks of Stet are the example, and the lemma that needs its types to be public.
sed -n '/^```stet$/,/^```$/p' "$package/README.md" \
  | sed -E '/^```/d; s/^(type|data) /pub &/' > src/main.stet

stet run > said 2>&1 || give_up "the example didn't run"
grep -qx "a datagram of 19 bytes" said || give_up "the two reports didn't share a datagram"
for line in "131070 arrived at 50331640" "131071 was lost" "131072 arrived at 50332000"; do
  grep -qx "packet $line" said || give_up "the sender didn't learn that packet $line"
done
grep -qx "13 bytes, exact: true" said || give_up "the example's report didn't read back"
grep -qxF "deltas[0] must be from -16 to 239, but is 800" said || give_up "the refusal is wrong"

stet prove -v > said 2>&1 || give_up "the lemma wasn't proved"
grep -q "^Proved  *1 claim" said || give_up "the lemma wasn't found"
if grep -q "the code that it calls return" said; then give_up "the lemma assumes too much"; fi

# A few bytes could make this declaration use up all memory.
sed -i.before 's/  span: Span,/  span: u32,/' src/main.stet
if stet check > said 2>&1; then give_up "a span of u32 was accepted"; fi
grep -q "needs an upper bound of at most" said || give_up "the build stopped for another reason"
