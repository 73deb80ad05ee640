# Notes

## Open questions for the owner
1. **Which measure is the relatedness limit in?** We use kinship, which is the inbreeding that the pair's cub would have: 1/4 for siblings, 1/8 for half siblings and 1/16 for first cousins. The "coefficient of relationship" is about twice that, so a limit that's meant in those terms has to be halved. A pair that's exactly at the limit isn't over it.
2. **Are the listed fathers equally likely?** We assume so in scores and founder contributions. Refusals don't depend on it.
3. **Is an unrecorded parent related to anyone?** We assume not, as studbooks do for wild animals. So an empty list of fathers means a wild father, and not "any male". If he may have been in the studbook, the candidates have to be listed. Twins with no listed father count as half siblings, and so are cleared at a limit of 1/8, unless he's given a record.
4. **Can a mother be uncertain?** The spec only gives rules for fathers, so a mother is either known or unrecorded.
5. **May a pair be refused without being shown to be over the limit?** Dozens of uncertain ancestors can give too many combinations to settle. When the caller's `max_trials` run out, we take the safer course, and refuse the pair as undecided. That can be common: in a made-up studbook of 2,000 records with 60% of the fathers uncertain, a fifth of the pairs were undecided at 1/16. Fifty times the trials showed about half of a sample of those to be safe.
6. **Is it worth a slower season to name fewer fathers in a refusal?** We only make sure that each one is needed if the pair and their ancestors have at most 2,000 combinations of fathers. Doing it for larger families too dropped up to 30% of the names in made-up studbooks of 700 to 2,000 records, but made their refusals up to 30 times slower.
7. **May the best pair use up another female's only possible male?** We choose one pair at a time, as the spec says, and never go back. So a plan can have one pair where two were possible, and the female who's left out isn't in `refused`.

## What must always hold
1. We're never advised to pair two pandas who'd be over our relatedness limit, whichever of the listed fathers are the real ones.
2. When we're told that a pair is over the limit, it really is, with the fathers that we're shown.
3. The founder contributions to each panda are exact fractions that add up to one.
4. A pedigree that makes a panda its own ancestor is rejected, and we're shown the loop.
5. Each pair is the best one for rare family lines that hasn't been refused, once the cubs of the earlier pairs are counted.
6. Each pair is a female and a male who are available, are of breeding age and can meet, and nobody is booked more often than we allow.
7. The ancestors that are listed behind a score account for all of it, each with its own part.
8. When a better pair is passed over, or a plan ends early, we're told each pair that was refused, and why.
9. Good records are accepted, and a problem that we're shown is really in our records.

## Other rules
- Pairs with the same score go by lower kinship, then by the female's studbook number, and then by the male's.
- The order of the records never changes an answer.
- Every living animal counts equally in the population, whatever its age or location.
- A route costs nothing, so a pair at one location isn't preferred to a pair that has to travel.
- A loop is rejected even if it runs through only one of several possible fathers. Of several loops, one is shown.
- Only one problem is shown at a time, and a repeated number or a parent with no record comes before a loop.
- Records are also rejected for a repeated number, a parent who has no record, a parent whose sex is wrong or unknown, a father who's listed twice, or an available animal with a negative age. Parents' ages aren't compared with their cubs'.
- An animal of unknown sex is never paired.
- Whether a pair is over the limit is worked out exactly for 30 generations on each side. Beyond that, a pair that's within rounding of the limit is refused as undecided, however many trials are allowed.
