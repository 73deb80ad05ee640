# Reviews

## 2027-01-08, at 2146546
I found one bug, which is about time, and no wrong answer or panic.

### What I tried
Everything went through the released library, from a C caller that isn't committed.
- About 38,000 random studbooks of up to 22 records, against a separate model that lists every choice of fathers. It checked every field of every call: contributions, kinships, refusals, pairs, ancestors, ties, warnings, declined requests, females left out and standbys. All agreed, also with the records and decisions reordered. A fifth ran under AddressSanitizer, with no leak or bad access.
- Among those were empty studbooks, extreme 64-bit numbers, pairs exactly at the limit, limits of 0 and 1, one to three trials, the ends of the age ranges, and matings that overfill a season.
- Each kind of wrong record, policy and decision, a loop of 200,000, a line of 1,200 generations, and the edge of rounding at 30 generations.
- Times on studbooks of 100 to 100,000 records, changing the limit, trials, season, routes, founders and share of uncertain fathers.

### Bug: a plan for a short season takes minutes, where `recommend` takes a tenth of a second
**Input.** Build hosts/c/large.c, and run `large 8 250 50 32 1 6`. That's 2,000 records with half of the fathers uncertain, a limit of 1/32 with the usual trials, one mating, and room for five more pairs.

**The right answer** is the one that it gives, but in seconds. README.md says that `plan` usually takes 10% to 45% longer than `recommend`. Neither of the slow cases that it names for `plan` applies, since every pair has a standby and the males don't run out.

**What it did.** It took 280 s to give 5 pairs, 5 standbys and 244 females left out. On the same studbook, with no decisions:

| Call | Time |
|-|-:|
| `recommend`, for five pairs | 0.13 s |
| `plan`, for five pairs. All 245 other females get "the season is full" | 277 s |
| `plan`, for no pairs, and so with no standbys | 253 s |
| Confirming those 245 reasons by calls of `refusal`, which found each female a cleared male with room | 12 s |

It isn't just that studbook. With 75% uncertain and a limit of 1/16, five pairs took 0.09 s from `recommend` and 79 s from `plan`. On a simulated reserve of 2,131 records from 20 founders, at 1/16, they took 0.3 s and 171 s.

### For the owner to decide
README.md or NOTES.md allows the first three, but each could hurt.
1. **A female can be told that the limit refuses all her males, though one is safe.** Take the studbook of `large 8 60 50 16`, and plan five pairs with no decisions. #370 is left out as `all_refused`, and none of her pairs is in `refused`. But she and #415 are only undecided, and `refusal` clears them in 3 s with 50,000 trials. Nothing in the plan says that more trials might help her, so she could lose a year. An undecided standby is passed over in the same silence. Should a plan say when a male was only undecided?
2. **An unrecorded father can hide a pair that's over the limit.** #2 and #3 are twins of #1 with no father listed, and #4 is #2's daughter. At 1/16, #4 is recommended with her uncle #3, with a kinship of 1/16 and no warning. If the twins share their father, it's 1/8. Should such a pair be flagged?
3. **A female can be left out though both could be paired.** #1, #3 and #4 are wild, and #2 is #4's daughter. With one pair for each of the males #3 and #4, the plan pairs #1 with #3, leaves #2 out, and keeps #4 as a standby. Pairing #1 with #4 and #2 with #3 would breed both. Is the best pair worth a cub?
4. **A great many ties are slow.** For half siblings by one father, at a limit of 1/8, `recommend` took 3 s for 200 of them, 38 s for 400 and 178 s for 700. It takes 3 s for 1,000 wild animals. No reserve has such a herd, so I don't count this as a bug.

## 2027-01-08, at 7550285
This review looked where the one above didn't. I found one small bug, in the ancestors behind a score, and no wrong score, unsafe pair or panic. The code hasn't changed, so the bug above is still open.

### What I tried
Everything went through the released library, from a C caller that isn't committed.
- 288 simulated reserves of up to 299 records, with overlapping generations, twins and up to 13 possible fathers, against a separate model in exact fractions. Contributions, kinships, scores, pairs and standbys agreed, taking the library's word for who's within the limit. So did kinships over 150 generations.
- How 1.8 million fractions of up to 720 bits are displayed. Each was in lowest terms, with the right text and the nearest double.
- Eight threads planning from one studbook, on stacks of 100 KiB. About 30,000 calls that ran out of memory inside `panda_TRY`, an undefined enum value, freeing the records once the studbook is made, and reading a plan after its studbook is freed. No answer changed, and no heap leaked.
- Changes that shouldn't matter, or should only help: swapping the two animals, recording new cubs, renumbering, reordering fathers, loosening the limit and ruling out a father. See the first two questions below.
- Times on about 1,000 to 1,500 records with 40,000 routes, 31,000 requests, 28,000 bars, up to 60 possible fathers, or only the oldest fathers uncertain. None took over 8 s.

### Bug: with an uncertain father, part of a score is put down to the wrong ancestor
**Input.** #1 is a wild female, and #2 and #3 are wild males who are gone. #4 is a son of #2 or #3, and #5 is #4's daughter, aged 2. No mother is recorded. #1 and #4 are available, aged 10, and at one location. Call `recommend` or `plan` with the demo's policy. The pair is #1 with #4, and its score is 5/24 whoever the father is.

| Parts of the score | #1 | #4 | #2 | #3 |
|-|-:|-:|-:|-:|
| The library, with only #2 listed | 1/12 | 3/32 | 1/32 | |
| The library, with only #3 listed | 1/12 | 3/32 | | 1/32 |
| **The right answer,** with both listed | 1/12 | 3/32 | 1/64 | 1/64 |
| **What it did,** with both listed | 1/12 | 7/64 | 1/128 | 1/128 |

**Why.** NOTES.md says that each ancestor has its own part (rule 7), and that listed fathers are equally likely in scores. So the parts should be the mean of the first two rows. Instead #4 has a part that he has with neither father, and each father has half of his due.

**It can change who's listed first.** Give #5 a mother, #6, who's #1's daughter and is gone. With either father, #1 leads with 5/48, and #4 has 3/32. With both listed, #4 leads with 7/64.

Shared ancestors have the same fault. In the first studbook, `relationship(4, 5)` puts 3/16 down to #4 with either father, and 7/32 with both. In 126 of 1,009 small random studbooks with an uncertain father, the one pair that I asked about had a part outside the range that its choices of fathers give.

The totals are right, so no choice of pair changes. The tests expect today's parts (tests/relationships.tests), so this may have been meant. But neither README.md nor NOTES.md says so, and a keeper who reads the list will underrate a possible father.

### For the owner to decide
README.md or NOTES.md allows each of these, but each could hurt.
1. **Ruling out a father can get a safe pair refused.** On the studbook of `large 8 60 50 16`, #368 is recommended with #413. Take #261 off #305's list of fathers, as after a paternity test, and the pair is refused as undecided, though it can only have become safer. 3,000 trials clear it again in 0.2 s. Should the best pair get more trials before it's given up?
2. **The order in which fathers are listed can change the advice.** On a simulated reserve of 1,266 records, with half of the fathers uncertain and a limit of 1/16, reversing every list of fathers changed 39 of the 158 pairs. It changes which pairs are undecided, and so does renumbering the animals. NOTES.md only promises that the order of the records doesn't matter. Should that go for fathers too?
3. **An impossible parent is accepted, and can hide inbreeding.** #2 and #3 are #1's son and daughter, aged 10 and 8, and are refused at 1/16. Mistype #3's mother as #4, who's available and aged 2. The records are accepted, and #3 is recommended with her half brother, with a kinship of 0. Should a living parent who's no older than the cub be rejected?
4. **A refusal can point to a paternity test that can't help.** #30 is a daughter of #1 or #2. #33's mother is a daughter of #1, and his father is a son of #2, so the pair is over 1/32 either way. If nine females further back in his mother's line each list two other males as fathers, the refusal rightly names nobody. With ten, it says "if #2 is #30's father". Should a refusal say when its fathers may be needless?
5. **A cub counts twice once it's born.** #1 and #2 are wild females, #3 and #4 are wild males, and #1 has mated with #3. The plan pairs the other two, and `founders_after` gives each 1/4. Record the cub, and pass in all of the season's decisions again, as README.md says to. #1 and #3 now have 2/7 each, with no warning. Should README.md say what to pass in after a birth?
