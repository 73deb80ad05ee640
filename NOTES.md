# Notes

## Open questions for the owner
1. **Should a pair name an undecided male who was also refused as her pair?** Had he been cleared from the start, he might have been booked with her, and not been the standby. We take the pairs as they're booked, and ask only who'd stand by. So he's named with the pair if he has room and comes before its standby, as well as being listed as refused.

## What must always hold
1. We're never advised to pair two pandas who'd be over our relatedness limit, whichever of the listed fathers are the real ones. That goes for a female and her standby too.
2. When we're told that a pair is over the limit, it really is, with the fathers that we're shown.
3. The founder contributions to each panda are exact fractions that add up to one.
4. A pedigree that makes a panda its own ancestor is rejected, and we're shown the loop.
5. Each pair that the library chooses is the best one left for rare family lines, once the cubs of matings and earlier pairs are counted.
6. Whatever we request, each pair is a female and a male who are available, are of breeding age, can meet and aren't barred, and there's room for it once matings are counted.
7. The ancestors that are listed behind a score account for all of it, each with its own part.
8. When a better pair is passed over for one that's booked, or a plan ends early, we're told each pair that was refused, and why. This is about booked pairs, so males whom the limit rules out as standbys aren't listed as refused.
9. Good records and decisions are accepted, and a problem that we're shown is really in them.
10. In a plan around our decisions, every available female of breeding age is mated, paired or listed as left out, exactly one of these, and every reason that we're given is true.
11. A standby is never the pair's own male, is never barred with her, and has room for one more pair in the finished plan.
12. Standbys change nothing else in a plan.
13. Records are never accepted with a living parent who's known to be no older than its living cub, and a loop is still rejected as a loop.
14. Listed fathers count equally in each ancestor's part, and their order never changes the advice.
15. A plan names every undecided male who'd have been a pair's standby, had he alone been cleared as well. For a female who's left out because the limit refuses all her males, or because those whom it clears are full, it names every undecided male who's available, is of breeding age, can meet her and isn't barred with her, full or not. It names nobody else, and each who's named really is undecided with her.

## Other rules
- The limit is in kinship, and not the coefficient of relationship, which is about twice that. A pair that's exactly at the limit isn't over it.
- Listed fathers are equally likely, in scores and founder contributions. Refusals don't depend on that. Each ancestor's part of a score or a kinship, a standby's too, is exactly the mean of its parts over every choice of fathers, with the largest first.
- An unrecorded parent is related to nobody, so an empty list of fathers means a wild father, and not "any male".
- A mother is either known or unrecorded, and never uncertain.
- An undecided pair is refused. So it also declines a request, gets a mating a warning, rules out a standby, and doesn't count as cleared for a female who's left out.
- A refusal may name needless fathers if the pair and their ancestors have more than 2,000 combinations of fathers.
- A choice is never undone, even if it uses up another female's only possible male.
- Pairs with the same score go by lower kinship, then by the female's studbook number, and then by the male's.
- The order of the records never changes an answer. Nor does the order of an animal's fathers, except for which of several problems is shown. Renumbering the animals may change which hard pairs are undecided, and which fathers a refusal shows.
- Every living animal counts equally in the population, whatever its age or location.
- A route costs nothing, so a pair at one location isn't preferred to a pair that has to travel.
- A loop is rejected even if it runs through only one of several possible fathers. Of several loops, one is shown.
- Only one problem is shown at a time, and a repeated number or a parent with no record comes before a loop. A parent who's no older than its cub comes after every other problem.
- Records are also rejected for a repeated number, a parent who has no record, a parent whose sex is wrong or unknown, a father who's listed twice, or an available animal with a negative age.
- An animal of unknown sex is never paired.
- Whether a pair is over the limit is worked out exactly for 30 generations on each side. Beyond that, a pair that's within rounding of the limit is refused as undecided, however many trials are allowed.
- A mating counts whatever the limit, ages, availability, routes, bars or room, and its males may be gone. It has one cub, with each male equally likely to be the father, and uses up the female, one of the season's pairs and one of each male's.
- Each female and male in a mating whom the limit would refuse get a warning, ordered by her number and then his. They get it even if they're barred.
- A barred pair is never booked, and never listed as refused. A bar may be repeated.
- Requests are taken in order, after the matings and before the library's choices. A declined one gets the first reason that applies at its turn, and changes nothing else. So a repeat of a granted request is declined, as she has a pair.
- In a plan around our decisions, each pair gets a standby, whether it was requested or not. A mating gets none. He has the lowest score of the other males who are available, are of breeding age, can meet her, aren't barred with her, aren't full in the finished plan and are within the limit. If there's nobody, the pair is still booked.
- A standby is scored at the pair's own turn, with the same cubs as the pair, and ties are broken as for pairs. He may score better than a requested male.
- A standby uses none of his own pairs or the season's, and has no cub. So he may stand by for several females, and a full season still has standbys.
- A female who's left out gets the first reason that applies to the finished plan. Finding it adds nothing to the refused pairs.
- The policy is checked before the decisions. Those are rejected first for an animal with no record or of the wrong or unknown sex, then for a mating with no male or the same male twice, and then for a mated female who's gone or has two matings.
- With no decisions, a plan has the pairs, refusals and contributions that `recommend` gives. The order of matings, their males and bars never changes a plan, though it may change which of several problems is shown.
