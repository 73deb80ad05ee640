#!/bin/sh
# Builds the library for C, and runs its callers. It runs in the package's folder.
set -eu

stet build --lib c panda.stet -o dist/c

compile() {
  cc -O2 -Wall -Wextra -Werror -iquote dist/c "hosts/c/$1.c" dist/c/panda_rt.c dist/c/libpanda.a \
    -pthread -o "dist/$1"
}

compile test
dist/test

# README.md shows this program and what it prints.
readme_block() { sed -n "/^\`\`\`$1\$/,/^\`\`\`\$/p" README.md | sed '1d;$d'; }
readme_block c | diff - hosts/c/first_plan.c
compile first_plan
dist/first_plan >dist/first_plan.txt
readme_block text | diff - dist/first_plan.txt

compile demo
dist/demo >dist/demo.txt
diff hosts/c/demo.txt dist/demo.txt

# First 2,000 records, far more than a reserve has. Then a small, closed herd over
# 100 generations, whose fractions are hundreds of bits long.
compile large
test "$(dist/large 8 250 25 16)" = "250 pairs, 6 refused, 0 undecided"
test "$(dist/large 100 6 25 1)" = "6 pairs, 0 refused, 0 undecided"
test "$(dist/large 100 6 25 2)" = "0 pairs, 36 refused, 0 undecided"

# The same two studbooks, planned around matings, bars and requests.
test "$(dist/large 8 250 25 16 80 200)" = \
  "120 pairs, 120 standbys, 6 warnings, 34 declined, 50 left out, 50 for a full season"
test "$(dist/large 100 6 25 1 2 5)" = \
  "3 pairs, 3 standbys, 0 warnings, 1 declined, 1 left out, 1 for a full season"

# A short season, where most of each female's males are hard to decide. It gets 10 s of CPU time.
test "$(ulimit -t 10 && dist/large 8 250 50 32 0 5)" = \
  "5 pairs, 5 standbys, 0 warnings, 0 declined, 245 left out, 245 for a full season"

# Every male is screened for each female who's left out, which mustn't take new memory each time.
compile males_run_out
dist/males_run_out
compile memory_reuse
dist/memory_reuse
