# Reviews

## 2027-01-08, at 2146546
I found one bug, which is about time, and no wrong answer or panic.

### What I tried
Everything went through the released library, from a C caller that isn't committed.
- About 38,000 random studbooks of up to 22 records, against a separate model that lists every choice of fathers. It checked every field of every call: contributions, kinships, refusals, pairs, ancestors, ties, warnings, declined requests, females left out and standbys. All agreed, also with the records and decisions reordered. A fifth ran under AddressSanitizer, with no leak or bad access.
- Among those were empty studbooks, extreme 64-bit numbers, pairs exactly at the limit, limits of 0 and 1, one to three trials, the ends of the age ranges, and matings that overfill a season.
- Each kind of wrong record, policy and decision, a loop of 200,000, a line of 1,200 generations, and the edge of rounding at 30 generations.
- Times on studbooks of 100 to 100,000 records, changing the limit, trials, season, routes, founders and share of uncertain fathers.

### Bug: a plan for a short season takes minutes, where `recommend` takes a tenth of a second
**Input.** Build hosts/c/large.c, and run `large 8 250 50 32 1 6`. That's 2,000 records with half of the fathers uncertain, a limit of 1/32 with the usual trials, one mating, and room for five more pairs.

**The right answer** is the one that it gives, but in seconds. README.md says that `plan` usually takes 10% to 45% longer than `recommend`. Neither of the slow cases that it names for `plan` applies, since every pair has a standby and the males don't run out.

**What it did.** It took 280 s to give 5 pairs, 5 standbys and 244 females left out. On the same studbook, with no decisions:

| Call | Time |
|-|-:|
| `recommend`, for five pairs | 0.13 s |
| `plan`, for five pairs. All 245 other females get "the season is full" | 277 s |
| `plan`, for no pairs, and so with no standbys | 253 s |
| Confirming those 245 reasons by calls of `refusal`, which found each female a cleared male with room | 12 s |

It isn't just that studbook. With 75% uncertain and a limit of 1/16, five pairs took 0.09 s from `recommend` and 79 s from `plan`. On a simulated reserve of 2,131 records from 20 founders, at 1/16, they took 0.3 s and 171 s.

### For the owner to decide
README.md or NOTES.md allows the first three, but each could hurt.
1. **A female can be told that the limit refuses all her males, though one is safe.** Take the studbook of `large 8 60 50 16`, and plan five pairs with no decisions. #370 is left out as `all_refused`, and none of her pairs is in `refused`. But she and #415 are only undecided, and `refusal` clears them in 3 s with 50,000 trials. Nothing in the plan says that more trials might help her, so she could lose a year. An undecided standby is passed over in the same silence. Should a plan say when a male was only undecided?
2. **An unrecorded father can hide a pair that's over the limit.** #2 and #3 are twins of #1 with no father listed, and #4 is #2's daughter. At 1/16, #4 is recommended with her uncle #3, with a kinship of 1/16 and no warning. If the twins share their father, it's 1/8. Should such a pair be flagged?
3. **A female can be left out though both could be paired.** #1, #3 and #4 are wild, and #2 is #4's daughter. With one pair for each of the males #3 and #4, the plan pairs #1 with #3, leaves #2 out, and keeps #4 as a standby. Pairing #1 with #4 and #2 with #3 would breed both. Is the best pair worth a cub?
4. **A great many ties are slow.** For half siblings by one father, at a limit of 1/8, `recommend` took 3 s for 200 of them, 38 s for 400 and 178 s for 700. It takes 3 s for 1,000 wild animals. No reserve has such a herd, so I don't count this as a bug.
