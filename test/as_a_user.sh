#!/bin/sh
# Adds the package to a new project, and tries README.md's code there, as a user would.
set -eu

. test/new_project.sh
if grep -q "may not terminate" said; then give_up "users are warned of a loop"; fi

# Prints README.md's blocks that are in this language, with their fences.
blocks() { sed -n "/^\`\`\`$1\$/,/^\`\`\`\$/p" "$package/README.md"; }

first_block() { blocks "$1" | sed '1d; /^```$/,$d'; }

first_block stet > src/main.stet
stet run > printed 2> said || give_up "the example didn't run"
first_block text | diff - printed > said || give_up "the example didn't print what README.md shows"

# The other block of Stet is the lemma, which needs the example's types to be public.
blocks stet | sed -E '/^```/d; s/^(type|data) /pub &/' > src/main.stet
stet prove -v > said 2>&1 || give_up "the lemma wasn't proved"
grep -q "^Proved  *1 claim" said || give_up "the lemma wasn't found"
if grep -q "the code that it calls return" said; then give_up "the lemma assumes too much"; fi

# A few bytes could make this declaration use up all memory.
sed -i.before 's/  span: Span,/  span: u32,/' src/main.stet
if stet check > said 2>&1; then give_up "a span of u32 was accepted"; fi
grep -q "needs an upper bound of at most" said || give_up "the build stopped for another reason"
