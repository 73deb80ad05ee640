# Panda pairing advice
This library helps the keepers of a panda reserve to plan a breeding season. It proposes pairs that preserve rare family lines, and refuses any pair that may be too closely related, even when it isn't certain who an animal's father is.

Your studbook program, in C, passes in its records, a policy and whatever the keepers have already decided. It gets back a plan, with the ancestors behind each score. Every score, kinship and share is an exact fraction. The library saves nothing, and the final choice is the keepers'.

## Get a season's plan from C
Make a studbook from your records, ask it for a plan, and free both. This program, [hosts/c/first_plan.c](hosts/c/first_plan.c), plans for five pandas, two of whom mustn't be paired.

```c
#include "panda.h"

#include <inttypes.h>
#include <stdio.h>

static int report(panda_Problem *problem) {
  panda_Text message = panda_Problem_message(problem);
  fprintf(stderr, "%.*s\n", (int)message.size, message.data);
  panda_drop_Text(&message);
  panda_drop_Problem(problem);
  return 1;
}

int main(void) {
  // #2 is a daughter of #4 or #5. The other parents are wild.
  panda_Animal animals[] = {
      {.id = 1, .sex = panda_Sex_female, .status = panda_Status_available, .age = 10},
      {.id = 2, .sex = panda_Sex_female, .status = panda_Status_available, .age = 6,
       .fathers = {.data = (int64_t[]){4, 5}, .size = 2}},
      {.id = 3, .sex = panda_Sex_male, .status = panda_Status_available, .age = 9},
      {.id = 4, .sex = panda_Sex_male, .status = panda_Status_available, .age = 14},
      {.id = 5, .sex = panda_Sex_male, .status = panda_Status_available, .age = 15},
  };
  panda_StudbookOrProblem studbook = panda_Studbook_new((panda_AnimalSlice){animals, 5});
  if (studbook.kind == panda_StudbookOrProblem_failed) return report(&studbook.failed);

  panda_Policy policy = {
      .limit = {.numerator = 1, .denominator = 16, .max_trials = panda_usual_max_trials},
      .female_ages = {.youngest = 5, .oldest = 20},
      .male_ages = {.youngest = 6, .oldest = 22},
      .max_pairs = 9,
      .max_pairs_per_male = 1,
  };
  panda_Decisions decisions = {.bars = {.data = &(panda_Couple){.female = 1, .male = 3}, .size = 1}};
  panda_PlanOrProblem plan = panda_Studbook_plan(&studbook.ok, &policy, &decisions);
  panda_drop_Studbook(&studbook.ok);
  if (plan.kind == panda_PlanOrProblem_failed) return report(&plan.failed);

  for (size_t at = 0; at < plan.ok.pairs.size; at++) {
    const panda_PlannedPair *planned = &plan.ok.pairs.data[at];
    printf("Pair #%" PRId64 " with #%" PRId64 ", score %.3f", planned->pair.female,
           planned->pair.male, panda_Fraction_to_double(&planned->pair.score));
    if (planned->standby.is_some) printf(", standby #%" PRId64, planned->standby.value.male);
    putchar('\n');
  }
  panda_drop_Plan(&plan.ok);
}
```

Build the library and run the program from the project's folder. The first build takes a few minutes, since it checks the proofs.

```sh
stet release panda.stet --lib c -o out
cc -O2 -iquote out hosts/c/first_plan.c out/panda_rt.c out/libpanda.a -pthread -o out/first_plan
out/first_plan
```

It prints the two pairs. #2 has no standby, because either of the other males may be her father.

```text
Pair #1 with #4, score 0.113, standby #5
Pair #2 with #3, score 0.109
```

The build writes out/panda.h, which describes every type and field. [hosts/c/demo.c](hosts/c/demo.c) is a longer program that [prints a whole plan](hosts/c/demo.txt).

Leave `capacity` 0 in the lists that you pass in. Free each result once with its `panda_drop_…` function, which frees all that's inside it too. Leave 1 MiB of stack for a call, and a little more. Wrong records, a wrong policy or wrong decisions come back as a `panda_Problem`. An enum value that the header doesn't define, or running out of memory, aborts the process unless the call is inside `panda_TRY`.

## How a plan is made
### Your decisions come first
A `panda_Decisions` has three lists, and any of them may be empty.

- **A mating** has already happened, between a female and one or more males, who may be gone. It counts whatever the policy and the bars say. It has one cub, with each male equally likely to be the father, and it uses up the female, one of the season's pairs and one of each male's.
- **A bar** is a female and a male who are never booked, and never listed as refused.
- **A request** is a pair that you want. Requests are taken in order, after the matings and before the library's own choices. One is declined, and changes nothing else, if it's barred, doesn't meet step 1 below or is refused by the limit.

The library remembers nothing between calls, so pass in all of the season's decisions each time. **A mating's cub counts twice once it also has a record,** so record the season's cubs after its last plan.

### The library chooses the rest, one pair at a time
1. **It finds who can be paired.** They are a female and a male who are available, are within the policy's ages, and are at one location or at the two ends of a route. A female is in one pair at most, and the policy says how many pairs a male and the season may have.
2. **It scores each pair** by their cub's mean kinship with the living population. The score is low for rare founder lines, and high for parents who already have many descendants. Each possible father counts equally, in the score and in each ancestor's part of it.
3. **It books the pair with the lowest score that's within the limit.** The limit is on the pair's kinship, which is 1/4 for siblings and 1/16 for first cousins. Nothing is averaged here, so a pair is refused if any combination of listed fathers, in any generation, puts it over. It's also refused, as *undecided*, if the limit's `max_trials` aren't enough to tell.
4. **It counts a cub** for that pair, and works out all the scores again for the next.

### Each pair gets a standby
The standby is there in case she and her own male won't mate. He has the lowest score of her other males who are available, are of breeding age, can meet her, aren't barred with her, are within the limit and aren't full in the finished plan. His score counts the same cubs as the pair's, so you can compare them. A pair with no such male is still booked, and a mating has no standby.

A standby takes no room and has no cub, so he changes nothing else in the plan. He may stand by for several females, even in a full season. If you bring him in, add the mating and ask again, since he may now be full.

## What a plan tells you
| Field | What it has |
|-|-|
| `pairs` | It has the granted requests, which are marked `is_requested`, and then the library's choices. The pair and any `standby` each have a score, the ancestors behind it and how the two are related. |
| `refused` | It has each pair that came up as the library's best choice but that the limit refused, with the reason. |
| `warnings` | It has each female and male in a mating whom the limit would refuse, with the reason. |
| `declined` | It has each other request, with the first of these that applies: they're barred, one is unavailable or outside the ages, they can't meet, she has a mating or a pair, he's full, the season is full, or the limit refuses them. |
| `left_out` | It has each available female of breeding age who has no mating or pair, with the first of these that applies: no male can meet her, all are barred, the limit refuses the rest, those whom it clears are full (and they're listed), or the season is full. |
| `founders_after` | It has each founder's contribution to the population, if every mating and every pair has one cub. |

An undecided pair is refused wherever the limit is checked, but it may be safe. So each pair and each female who's left out has a list, `undecided`, of the males whom more trials might clear, in order of number. A pair names each one who'd have been its standby, had he alone been cleared as well. A female's list is empty unless she's left out because the limit refuses her males, or because those whom it clears are full. Then it has each undecided male, full or not, who could otherwise be paired with her. Ask `refusal` about them with more trials, or raise the policy's `max_trials` and plan again.

## Other questions that you can ask
| Function | What it does |
|-|-|
| `panda_Studbook_recommend` | It gives the pairs, refusals and contributions that `plan` gives with no decisions, and nothing else. |
| `panda_Studbook_refusal` | It says whether a pair of your own is over the limit, and with which fathers. |
| `panda_Studbook_relationship` | It gives two animals' kinship, and their shared ancestors. |
| `panda_Studbook_founders_of` | It gives each founder's contribution to an animal. |
| `panda_Studbook_population_founders` | It gives each founder's contribution to the living population. |
| `panda_Fraction_to_text`, `panda_Fraction_to_double`, `panda_Problem_message` | They turn a value into something that you can display. |

## What the library can't catch
- **It can't catch every wrong parent.** Records are rejected if a living animal, meaning one who's available or resting, lists a living mother or possible father who's no older than it. If you don't know a resting animal's age, give a negative one, which isn't compared. A mistyped number is still accepted if it names an animal of the right sex who's older, even by a year, or if either of the two is gone or of unknown age. A grandparent's age is never compared.
- **An unrecorded parent can hide a close relation.** Such a parent is taken to be related to nobody, so twins with no listed father count as half siblings. If cubs share a wild father, give him a record with the status `gone`, and list him.
- **A refusal shows only one set of fathers** that puts the pair over the limit. There may be others, so if a paternity test rules that one out, correct the records and ask again.
- **The best pair at each step may not give the most pairs in all.** A choice is never undone, even if it uses up another female's only possible male.

## What's proved
The compiler has proved the following for studbooks of any size, in every call that returns, apart from the two gaps that end this section. The claims are in panda.stet, and src/worlds.stet says what they mean by kinship.

**Records**
- An accepted studbook has every record, with exactly the parents that it lists, though it keeps the fathers in its own order. No number is repeated, each mother is a recorded female, each father is a recorded male who's listed once, and no available animal has a negative age. No living parent is known to be no older than its living cub.
- Records are only rejected for a problem that they really have, in the animals that it names. For a loop, that rests on a check at run time. A parent's age is only the problem if they have no other.
- A question is rejected if it names an animal with no record, or its limit or policy makes no sense. `plan` also rejects a wrong or unknown sex, a mating with no male or the same male twice, and a mated female who's gone or has two matings. No other question is rejected. If the policy is good, the problem that `plan` shows is really in the decisions.
- Founder contributions add up to exactly one, for each animal and for a population that isn't empty. Who has which share is only tested.

**The limit**
- A pair that's recommended, or that `refusal` clears, is within the limit whichever of the listed fathers are the real ones.
- A pair that's said to be over the limit really is, with the fathers that are shown. Those fathers can all be the real ones, and they give at least the kinship that's shown, whoever the others are.
- A pair that's within the limit for every choice of fathers is cleared, unless it's a hard pair (see below).

**The pairs and their standbys**
- Each pair from `recommend` or `plan` is a female and a male who are available, are of breeding age and can meet. Neither they nor the season are given more pairs than the policy allows.
- Each pair that the library chooses has the lowest score of all that could be booked at its turn, apart from those that are listed as refused.
- The library only stops short of a full season if every pair that could still be booked is listed as refused.
- A standby is for the pair's female, and isn't the pair's own male. He's available, is of breeding age, can meet her, is within the limit and isn't barred with her. He has room for one more pair in the finished plan.
- No other such male has a lower score at the pair's turn, and a pair only has no standby if there's no such male. Both leave aside males who make a hard pair with her.
- Each male who's named with a pair is one whom `refusal` leaves undecided with her, could otherwise stand by, and scores no worse than its standby. Every such male is named if he scores better, or if there's no standby. Who's named when he ties with the standby is only tested.

**Your decisions, and the females who are left out**
- Whatever you request, each pair is within the limit, isn't barred, and has room once the matings are counted. No barred pair is listed as refused.
- Each request, in order, is either granted and marked, or declined with the first reason that applies at its turn.
- A female and a male who mated get a warning if they're over the limit for any choice of fathers. Otherwise they only get one if they're a hard pair. Nobody else gets one.
- Each available female of breeding age is mated, paired or left out, exactly once, and nobody else is left out.
- The reason that she's left out is true of the finished plan. Each male who's listed with it is full, but could otherwise be paired with her, and is within the limit.
- If she's left out because the limit refuses her males, or those whom it clears are full, she's told of just the males whom `refusal` leaves undecided with her and who are available, are of breeding age, can meet her and aren't barred with her. With any other reason, nobody is named.

**Two gaps in these proofs**
- **Scores are only tested.** It's proved that each turn's scoring is given the living population and a cub for each mating and earlier pair, and that a standby's is given the same. That it adds them up correctly, so that a low score really means rare lines, is only tested.
- **A hard pair may be refused as undecided, though it's safe.** That can decline a request, rule out a standby or leave a female out. The plan then [says that he's undecided](#what-a-plan-tells-you). A pair is hard in either of these cases:
  - There are too many ways to choose the fathers of the two and their ancestors: c ways need a `max_trials` of 2c − 1. With the usual 2,000 trials, ten uncertain fathers are too many. So in a deep studbook nearly every pair can be hard, and it isn't proved that any of those is cleared. [How long it takes](#how-long-it-takes) shows how many are left undecided in practice.
  - Some choice of fathers puts the two exactly at the limit, or within n/2^60 of it for n records. That includes an unrelated pair at a limit of 0.

## What's checked at run time
- Each new studbook is checked to have every parent before its cubs. It's proved from this that records with a loop are never accepted.
- A loop is found by a library that proves nothing about it, so it's checked against your records each time before it's shown. The check is proved to pass only a real loop.
- Some indexes and sums are guarded and not proved.

If a bug made one of these fail, it would stop the call. It isn't proved that every call returns.

## What's only tested
Most of these tests compare the library with a plain model that lists every choice of fathers.
- Generated herds of 9 or 10 test the values of contributions and kinships. They test that each ancestor behind a kinship or a score is named once with its own shares and part, that each part is the mean over every choice of fathers, and that the parts add up, with the largest first.
- Generated herds of 60 test the values of scores and how ties are broken. They test that `refused` has just the pairs that came up as the best choice, once each and in order, and that the order of the records doesn't change the advice.
- Generated herds of 20 test that the order of the records and of each one's fathers changes neither the studbook nor any answer.
- Generated herds of 14 with decisions test the values of scores and contributions once matings are counted. They test that warnings, females, full males and undecided males are in order of number and listed once, and that every refusal is the one that `refusal` gives. They also test that no decisions give `recommend`'s advice, that a declined request changes nothing else, and that the order of matings, their males and bars changes nothing.
- The herds of 14 and of 60 both test who stands by, with his score, the undecided males and how ties are broken. Those of 14 also test that he has the ancestors and the relationship that he'd have if he were requested, and that standbys change nothing else in a plan.
- Generated herds of 14 test that a refusal names no father that it could do without. It may name some if the pair and their ancestors have more than 2,000 combinations of fathers.
- Other tests check that, with enough trials, a pair that's exactly at the limit is cleared, and one that's over it is said to be and isn't left undecided. They check that a female who's left out and has a plainly safe male with room isn't held up by her hard ones, that fractions are in lowest terms, and how fractions and problems are displayed.

The programs in hosts/c/ test the built library, on up to 2,000 records. Two of them check that a call reuses its memory from one pair to the next, since taking it anew is slow. `stet prove` checks the proofs, and `stet test --scripts` runs all the tests.

## How long it takes
[hosts/c/large.c](hosts/c/large.c) makes up a studbook and times one call. Build it as you built the example above, with `large` in place of `first_plan`. These rows were measured one after another on one machine, where a row's time can vary by half from run to run. Each has eight generations and the usual trials, and a quarter of the fathers are uncertain unless it says otherwise.

| Command | Records | Limit | Call and answer | Time | Memory |
|-|-:|-:|-|-:|-:|
| `out/large 8 250 25 16` | 2,000 | 1/16 | `recommend` gives 250 pairs and refuses 6, with none undecided. | 3 s | 65 MB |
| `out/large 8 250 25 64` | 2,000 | 1/64 | `recommend` gives 250 pairs and refuses 432, with 12 undecided. | 26 s | 70 MB |
| `out/large 8 1000 25 16` | 8,000 | 1/16 | `recommend` gives 1,000 pairs and refuses 12, with none undecided. | 83 s | 410 MB |
| `out/large 8 250 25 16 0 250` | 2,000 | 1/16 | `plan` gives 250 pairs with standbys. | 4 s | 160 MB |
| `out/large 8 250 25 16 80 200` | 2,000 | 1/16 | `plan` gives 120 pairs around 80 matings, and leaves out 50 females. | 2 s | 85 MB |
| `out/large 8 250 50 32 0 5` | 2,000 | 1/32 | `plan` gives 5 pairs and leaves out 245 females, with half of the fathers uncertain. | 3 s | 35 MB |

In the same runs, `panda_Studbook_new` took under 1 s for 2,000 records, and 2.5 s for 8,000. Some calls take far longer than these:

- **Pairs that are near the limit and have many uncertain ancestors are slow to decide.** A call can take many minutes if most fathers are uncertain, or if the herd has few founders and a few popular fathers. A lower `max_trials` bounds that work, but leaves more pairs undecided. Many of those are safe, so ask `refusal` about any that you want, with more trials.
- **A plan is slow if many females are left out and have no plainly safe male with room,** meaning one whom the first trial clears. Each one's males are then searched until one is cleared, and all of them if none is.
- **A plan is slow if the males run out,** since every male is checked for each female who's left out, to list her safe ones.
- **A plan is slow if many pairs have no standby,** since that's only known once all her males with room have been checked.
- **`panda_Studbook_new` is slow if many animals each list many possible fathers.**
