# Notes

## What must always hold
1. We're never advised to pair two pandas who'd be over our relatedness limit, whichever of the listed fathers are the real ones. That goes for a female and her standby too.
2. When we're told that a pair is over the limit, it really is, with the fathers that we're shown.
3. The founder contributions to each panda are exact fractions that add up to one.
4. Good records and decisions are accepted, and a problem that we're shown is really in them. Records are never accepted with a living parent who's known to be no older than its living cub, or with a panda who's its own ancestor, and we're shown that loop.
5. Each pair that the library chooses is the best one left for rare family lines, once the cubs of matings and earlier pairs are counted.
6. Whatever we request, each pair is a female and a male who are available, are of breeding age, can meet and aren't barred, and there's room for it once matings are counted. Her standby is another such male, who has room for one more pair in the finished plan.
7. The ancestors that are listed behind a score account for all of it, each with its own part, in which the listed fathers count equally.
8. When a better pair is passed over for one that's booked, or a plan ends early, we're told each pair that was refused, and why. Looking for a standby, or for the reason that a female is left out, adds nothing to that list.
9. In a plan, every available female of breeding age is mated, paired or listed as left out, exactly one of these, and every reason that we're given is true.
10. A plan names every undecided male who'd have been a pair's standby, had he alone been cleared as well. For a female who's left out because the limit refuses all her males, or because those whom it clears are full, it names every undecided male who's available, is of breeding age, can meet her and isn't barred with her, full or not. It names nobody else, and each who's named really is undecided with her.
11. The order of the records never changes an answer. Nor does the order of an animal's fathers, or of the matings, their males and the bars, except for which of several problems is shown.

## Other rules
These are the rules that neither SPEC.md nor README.md gives.

**Records**
- A mother is either known or unrecorded, and never uncertain. An empty list of fathers means a wild father, and not "any male".
- The listed fathers are equally likely in founder contributions, and in the kinship that's given for a relationship and each ancestor's part of it. Each is exactly the mean over every choice of fathers.
- A loop is rejected even if it runs through only one of several possible fathers.
- Only one problem is shown at a time, and only one of several loops. A repeated number or a parent with no record comes before a loop.
- The policy is checked before the decisions. Those are rejected first for an animal with no record or of the wrong or unknown sex, then for a mating with no male or the same male twice, and then for a mated female who's gone or has two matings.

**The limit**
- The limit isn't on the coefficient of relationship, which is about twice the kinship. A pair that's exactly at the limit isn't over it.
- Whether a pair is over the limit is worked out exactly for 30 generations on each side. Beyond that, a pair that's within rounding of the limit is refused as undecided, however many trials are allowed.
- Renumbering the animals may change which hard pairs are undecided, and which fathers a refusal shows.

**Choosing**
- Every living animal counts equally in the population, whatever its age, sex or location. One of unknown sex is never paired.
- Pairs with the same score go by lower kinship, then by the female's studbook number, and then by the male's. Standbys go the same way.
- A route costs nothing, so a pair at one location isn't preferred to a pair that has to travel.

**Plans**
- Warnings are ordered by her number and then his, and a bar doesn't hide one.
- A bar may be repeated. A repeat of a granted request is declined, as she has a pair.
- A standby may score better than a requested male.
- A male who was refused as undecided for her pair may also be named with that pair. The pairs are taken as they're booked, and the only question is who'd stand by.
