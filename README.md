# Panda pairing advice
A library for a studbook program in C. It works out how pandas are related, and proposes breeding pairs that preserve rare family lines.

The caller passes in its records and a policy, and gets back advice with the ancestors behind each score. The library saves nothing, and the final choice is the keepers'. Every number is an exact fraction.

## Build it and run the demo
    stet release panda.stet --lib c -o out
    cc -O2 -iquote out hosts/c/demo.c out/panda_rt.c out/libpanda.a -pthread -o out/demo
    out/demo

Here's part of [what it prints](hosts/c/demo.txt):

    Pair Xue with Tao: score 27/224, kinship 0
      5/112 from Shan (25% of the cub, 36% of the population)
      3/112 from Xue (50% of the cub, 14% of the population)
      ...
    Refused Xue with Song: kinship of at least 1/8 if Feng is Song's father
    Founders now: Lan 1/7, Shan 5/14, Mei 2/7, Feng 3/28, Lei 1/28, Xue's mother 1/14

## Call it from C
Start from [hosts/c/demo.c](hosts/c/demo.c). The build writes out/panda.h, which has all the types.

| Function | What it gives |
|-|-|
| `panda_Studbook_new` | A checked copy of your records, or a problem such as a loop |
| `panda_Studbook_recommend` | The season's pairs, and those that were refused on the way |
| `panda_Studbook_plan` | The rest of a season, around your matings, bars and requests, with standby males and why each female is left out |
| `panda_Studbook_refusal` | Whether a pair of your own is over the limit, and with which fathers |
| `panda_Studbook_relationship` | Two animals' kinship, and their shared ancestors |
| `panda_Studbook_founders_of` | Each founder's contribution to an animal |
| `panda_Studbook_population_founders` | Each founder's contribution to the living population |
| `panda_Fraction_to_text`, `panda_Fraction_to_double`, `panda_Problem_message` | A value for display |

Leave `capacity` 0 in the lists that you pass in. Free each result once with its `panda_drop_…` function, which frees all that's inside it too. Leave 1 MiB of stack for a call, and a little more.

Wrong records, a wrong policy or wrong decisions come back as a `panda_Problem`. An enum value that the header doesn't define, or running out of memory, aborts the process unless the call is inside `panda_TRY`.

Records are rejected if a living animal lists a living mother or possible father who's no older than it, and the problem names both. Living means available or resting. If you don't know a resting animal's age, give a negative one, which isn't compared. **This can't catch every wrong parent.** A mistyped number is still accepted if it names an animal of the right sex who's older, even by a year, or if either of the two is gone or of unknown age.

## How it chooses
1. **Who can be paired.** A female and a male who are available, are within the policy's ages, and are at one location or at the two ends of a route. A female is in one pair at most, and the policy says how many a male may be in.
2. **The score** is their cub's mean kinship with the living population. It's low for rare founder lines, and high for parents who already have many descendants. The lowest comes first. Each possible father counts equally, in the score and in each ancestor's part of it.
3. **The limit** is on the pair's kinship, which is 1/4 for siblings and 1/16 for first cousins. Nothing is averaged here. The pair is refused if any combination of listed fathers, in any generation, puts it over. It's also refused, as `undecided`, if `max_trials` aren't enough to tell. A refusal shows one set of fathers that puts the pair over. There may be others, so if a paternity test rules that one out, correct the records and ask again.
4. **A cub is counted** for the chosen pair, and all the scores are worked out again for the next.

This gives the best pair at each step, which may not give the most pairs in all.

An unrecorded parent is taken to be related to nobody, so twins with no listed father count as half siblings. If cubs share a wild father, give him a record with the status `gone`, and list him.

## Asking again during the season
`panda_Studbook_plan` takes the policy and a `panda_Decisions`, which has three lists. Pass in all of the season's decisions each time. With none, you get the pairs, refusals and contributions that `recommend` gives.

- **A mating** is a female and one or more males, who may be gone. It counts whatever the policy and the bars say. It has one cub, with each male equally likely to be the father, and uses up the female, one of the season's pairs and one of each male's.
- **A bar** is a female and a male who are never booked, and never listed as refused.
- **A request** is a pair that you want. Requests are taken in order, after the matings and before the library's own choices, and have to meet the same rules.

Beside `refused` and `founders_after`, the plan has these:

| Field | What it has |
|-|-|
| `pairs` | The granted requests, which are marked `is_requested`, and then the library's choices. Each has its `standby`, if there is one, and its `undecided` males |
| `warnings` | Each female and male in a mating whom the limit would refuse, with the refusal |
| `declined` | Each other request, with the first reason that applies: barred, unavailable or outside the ages, can't meet, she has a mating or a pair, he's full, the season is full, or the limit refuses them |
| `left_out` | Each available female of breeding age who has no mating or pair, with the first reason that applies: no male can meet her, all are barred, the limit refuses the rest, those whom it clears are full (and they're listed), or the season is full. Each has her `undecided` males |

The demo ends with such a plan:

    Warning for the mating of Yue with Shan: kinship of at least 1/4
    Declined Xue with Shan: they're barred
    Declined Xue with Song: kinship of at least 1/8 if Feng is Song's father
    Pair Xue with Tao, as requested: score 15/128, kinship 0
      ...
    No standby for Xue
    Left out Hua: no male can meet her

## Standbys
Each pair in a `plan` has a standby male, in case she and her own male won't mate. He has the lowest score of the other males who could be paired with her: those who meet step 1, **are within the limit**, aren't barred with her, and aren't full in the finished plan. If there's nobody, `standby.is_some` is false, and the pair is still booked.

He comes as a `panda_Recommendation`, with a score, its ancestors and how the two are related. The score counts the same cubs as the pair's, so you can compare them:

    Pair Xue with Tao: score 27/224, kinship 0
      ...
    Standby pair Xue with Shan: score 29/224, kinship 0
      5/56 from Shan (50% of the cub, 36% of the population)
      ...

A standby is only a name. He takes no room and has no cub, so he may stand by for several females. If you bring him in, add the mating and ask again, since he may now be full. A male whom the limit rules out as a standby isn't added to `refused`.

## Undecided males
An undecided pair is refused, but may be safe. So a plan names the males whom more trials might clear, in order of number, in a list called `undecided`:

- **With a female who's left out** because the limit refuses all her males, or because those whom it clears are full: each undecided male who meets step 1 and isn't barred with her, full or not. The other reasons list nobody.
- **With a pair:** each undecided male who'd have been its standby, had he alone been cleared as well.

Ask `refusal` about them with more trials, or raise the policy's `max_trials` and plan again.

## What's proved
These hold for studbooks of any size, in every call that returns, with the two gaps that end this section. The claims are in panda.stet, and src/worlds.stet says what they mean by kinship.

**Records**
- An accepted studbook has every record, with exactly the parents that it lists, though it keeps the fathers in its own order. No number is repeated, each mother is a recorded female, each father is a recorded male who's listed once, and no available animal has a negative age. No living parent is known to be no older than its living cub.
- Records are only rejected for a problem that they really have, in the animals that it names. For a loop, that rests on a check at run time. A parent's age is only the problem if they have no other.
- A question is rejected if it names an animal with no record, or its limit or policy makes no sense. `plan` also rejects a wrong or unknown sex, a mating with no male or the same male twice, and a mated female who's gone or has two matings. No other question is rejected. If the policy is good, the problem that `plan` shows is really in the decisions.
- Founder contributions add up to exactly one, for each animal and for a population that isn't empty. Who has which share is only tested.

**The limit**
- A pair that's recommended, or that `refusal` clears, is within the limit whichever of the listed fathers are the real ones.
- A pair that's said to be over the limit really is, with the fathers that are shown. Those fathers can all be the real ones, and they give at least the kinship that's shown, whoever the others are.
- A pair that's within the limit for every choice of fathers is cleared, unless it's a hard pair (see below).

**The pairs from `recommend` and `plan`**
- Each is a female and a male who are available, are of breeding age and can meet. Neither they nor the season are given more pairs than the policy allows.
- Each pair that the library chooses has the lowest score of all that could be booked at its turn, apart from those that are listed as refused.
- It only stops short of a full season if every pair that could still be booked is listed as refused.

**A plan around your decisions**
- Whatever you request, each pair is within the limit, isn't barred, and has room once the matings are counted. No barred pair is listed as refused.
- Each request, in order, is either granted and marked, or declined with the first reason that applies at its turn.
- A female and a male who mated get a warning if they're over the limit for any choice of fathers. Otherwise they only get one if they're a hard pair. Nobody else gets one.
- Each available female of breeding age is mated, paired or left out, exactly once, and nobody else is left out.
- The reason that she's left out is true of the finished plan. Each male who's listed with it is full, but could otherwise be paired with her, and is within the limit.

**Standbys**
- A standby is for the pair's female, and isn't the pair's own male. He's available, is of breeding age, can meet her, is within the limit and isn't barred with her. He has room for one more pair in the finished plan.
- No other such male has a lower score at the pair's turn, and a pair only has no standby if there's no such male. Both leave aside males who make a hard pair with her.

**Undecided males**
- Each male who's named is one whom `refusal` leaves undecided with her.
- A female who's left out for either of the two reasons is told of every such male who meets step 1 and isn't barred with her, and of no other. With any other reason, nobody is named.
- Each male who's named with a pair could otherwise stand by, and scores no worse than its standby. Every such male is named if he scores better, or if there's no standby. Who's named when he ties with the standby is only tested.

**Two gaps in these proofs**
- **Scores are only tested.** It's proved that each turn's scoring is given the living population and a cub for each mating and earlier pair, and that a standby's is given the same. That it counts them correctly, so that a low score really means rare lines, is only tested.
- **A hard pair may be refused as undecided, though it's safe.** That can decline a request, rule out a standby or leave a female out. The plan then [says that he's undecided](#undecided-males). A pair is hard in either of these cases:
  - There are too many ways to choose the fathers of the two and their ancestors: c ways need a `max_trials` of 2c − 1. With the usual 2,000 trials, ten uncertain fathers are too many. So in a deep studbook nearly every pair can be hard, and it isn't proved that any of those is cleared. [How long it takes](#how-long-it-takes) shows how many were left undecided in practice.
  - Some choice of fathers puts the two exactly at the limit, or within n/2^60 of it for n records. That includes an unrelated pair at a limit of 0.

## What's checked at run time
- Each new studbook is checked to have every parent before its cubs. It's proved from this that records with a loop are never accepted.
- A loop is found by a library that proves nothing about it, so it's checked against your records each time before it's shown. The check is proved to pass only a real loop.
- Some indexes and sums are guarded and not proved.

If a bug made one of these fail, it would stop the call. It isn't proved that every call returns.

## What's only tested
Most of these are compared with a plain model that lists every choice of fathers.
- On generated herds of 9 or 10: the values of contributions and kinships, that each ancestor behind a kinship or a score is named once with its own shares and part, that each part is the mean over every choice of fathers, and that the parts add up, with the largest first.
- On generated herds of 60: the values of scores, how ties are broken, that `refused` has just the pairs that came up as the best choice, once each and in order, and that the order of the records doesn't change the advice.
- On generated herds of 20: that the order of the records and of each one's fathers changes neither the studbook nor any answer.
- On generated herds of 14 with decisions: the values of scores and contributions once matings are counted, that warnings, females, full males and undecided males are in order of number and listed once, and that every refusal is the one that `refusal` gives. Also that no decisions give `recommend`'s advice, that a declined request changes nothing else, and that the order of matings, their males and bars changes nothing.
- Who stands by, with his score, the undecided males and how ties are broken, on both the herds of 14 and those of 60. On those of 14, also that he has the ancestors and the relationship that he'd have if he were requested, and that standbys change nothing else in a plan.
- That a female who's left out and has a plainly safe male with room isn't held up by her hard ones.
- That with enough trials, a pair that's exactly at the limit is cleared, and one that's over it is said to be and isn't left undecided.
- On generated herds of 14: that a refusal names no father that it could do without. It may name some if the pair and their ancestors have more than 2,000 combinations of fathers.
- That fractions are in lowest terms, and how fractions and problems are displayed.

The callers in hosts/c/ test the built library, on up to 2,000 records.

## How long it takes
These are for the made-up studbooks of [hosts/c/large.c](hosts/c/large.c), with eight full generations, a quarter of the fathers uncertain, and `panda_usual_max_trials`.

| Records | Limit | Pairs chosen | Refused | Of those, undecided | Time | Memory |
|-:|-:|-:|-:|-:|-:|-:|
| 2,000 | 1/16 | 250 | 6 | 0 | 2 s | 60 MB |
| 2,000 | 1/64 | 250 | 432 | 12 | 18 s | 60 MB |
| 8,000 | 1/16 | 1,000 | 12 | 0 | 67 s | 380 MB |

The slow pairs are those that are near the limit and have many uncertain ancestors. With every father uncertain, the first row takes over six minutes. A lower `max_trials` bounds that work, but leaves more pairs undecided.

A herd with few founders and a few popular fathers is harder than these, since many of its pairs are near the limit. One such studbook of 2,000 records took 3 s at 1/16 with a quarter of the fathers uncertain. With 60% uncertain, it took 8 minutes to plan every pair, and left about 3,700 undecided. Many undecided pairs are safe, so look at `refused`, and ask `refusal` about any that you want, with more trials.

`plan` usually takes 10% to 45% longer than `recommend` for as many pairs, since each standby has to be checked against the limit and explained, and up to three times the memory. With a third of the females mated, as many bars and requests, and a fifth of the females left out of a full season, the three rows take 1 s, 9 s and 14 s, on a machine where `recommend` takes 1.5 s for the first.

A short season takes seconds when the females who are left out have plainly safe males with room, meaning males whom the first trial clears. Those are tried before any hard ones. With 2,000 records, half of the fathers uncertain and a limit of 1/32, five pairs and 245 females left out take 3 s. **It may still be slow when many females have no such male,** since each one's males are then searched until one is cleared, and all of them if none is. That can take ten seconds or more for each female.

A pair has no standby only once all her males with room have been checked, which added 8 s for 39 such pairs among 2,000 records. `plan` is also slower when the males run out, since it has to check every male for each female who's left out, to list her safe ones. With 125 such females and 125 full males among 2,000 records, it takes 21 s where `recommend` takes 2 s.

`panda_Studbook_new` takes 0.4 s for the 2,000 records and 3 s for the 8,000. It's slower with more possible fathers: 2 s for 2,000 records if all are uncertain, and 20 s for 1,200 that each list up to 40.
