# Panda pairing advice
A library for a studbook program in C. It works out how pandas are related, and proposes breeding pairs that preserve rare family lines.

The caller passes in its records and a policy, and gets back advice with the ancestors behind each score. The library saves nothing, and the final choice is the keepers'. Every number is an exact fraction.

## Build it and run the demo
    stet release panda.stet --lib c -o out
    cc -O2 -iquote out hosts/c/demo.c out/panda_rt.c out/libpanda.a -pthread -o out/demo
    out/demo

Here's part of [what it prints](hosts/c/demo.txt):

    Pair Xue with Tao: score 27/224, kinship 0
      5/112 from Shan (25% of the cub, 36% of the population)
      3/112 from Xue (50% of the cub, 14% of the population)
      ...
    Refused Xue with Song: kinship of at least 1/8 if Feng is Song's father
    Founders now: Lan 1/7, Shan 5/14, Mei 2/7, Feng 3/28, Lei 1/28, Xue's mother 1/14

## Call it from C
Start from [hosts/c/demo.c](hosts/c/demo.c). The build writes out/panda.h, which has all the types.

| Function | What it gives |
|-|-|
| `panda_Studbook_new` | A checked copy of your records, or a problem such as a loop |
| `panda_Studbook_recommend` | The season's pairs, and those that were refused on the way |
| `panda_Studbook_refusal` | Whether a pair of your own is over the limit, and with which fathers |
| `panda_Studbook_relationship` | Two animals' kinship, and their shared ancestors |
| `panda_Studbook_founders_of` | Each founder's contribution to an animal |
| `panda_Studbook_population_founders` | Each founder's contribution to the living population |
| `panda_Fraction_to_text`, `panda_Fraction_to_double`, `panda_Problem_message` | A value for display |

Leave `capacity` 0 in the lists that you pass in. Free each result once with its `panda_drop_…` function, which frees all that's inside it too. Leave 1 MiB of stack for a call, and a little more.

Wrong records or a wrong policy come back as a `panda_Problem`. An enum value that the header doesn't define, or running out of memory, aborts the process unless the call is inside `panda_TRY`.

## How it chooses
1. **Who can be paired.** A female and a male who are available, are within the policy's ages, and are at one location or at the two ends of a route. A female is in one pair at most, and the policy says how many a male may be in.
2. **The score** is their cub's mean kinship with the living population. It's low for rare founder lines, and high for parents who already have many descendants. The lowest comes first. Each possible father counts equally.
3. **The limit** is on the pair's kinship, which is 1/4 for siblings and 1/16 for first cousins. Nothing is averaged here. The pair is refused if any combination of listed fathers, in any generation, puts it over. It's also refused, as `undecided`, if `max_trials` aren't enough to tell.
4. **A cub is counted** for the chosen pair, and all the scores are worked out again for the next.

This gives the best pair at each step, which may not give the most pairs in all.

## What's proved
These hold for every call that returns. src/worlds.stet says what they mean by kinship.
- A pair that's recommended, or that `refusal` clears, is within the limit whichever of the listed fathers are the real ones.
- Each recommended pair meets the rules in step 1, and there are no more pairs than were asked for.
- Founder contributions add up to exactly one, for each animal and for a population that isn't empty.
- An accepted studbook has every record, with exactly the parents that it lists.

## What's checked at run time
- Each new studbook is checked to have every parent before its cubs, so none with a loop is accepted.
- Some indexes and sums are guarded and not proved, so a bug there would stop the call.

## What's only tested
- That good records are accepted, and that the loop that's shown is a real one.
- The values of contributions, kinships and scores, and that the ancestors' parts add up to them.
- That a pair that's said to be over the limit really is, with the fathers that are shown.
- That each pair is the best one left, and that a plan doesn't end while a pair is left.

The last three are compared with a plain model that lists every choice of fathers, on generated herds of up to 12. The callers in hosts/c/ test the built library, on up to 2,000 records.

## How long it takes
These are for the made-up studbooks of [hosts/c/large.c](hosts/c/large.c), with eight full generations, a quarter of the fathers uncertain, and `panda_usual_max_trials`.

| Records | Limit | Pairs chosen | Refused | Of those, undecided | Time | Memory |
|-:|-:|-:|-:|-:|-:|-:|
| 2,000 | 1/16 | 250 | 6 | 0 | 2 s | 60 MB |
| 2,000 | 1/64 | 250 | 432 | 12 | 18 s | 60 MB |
| 8,000 | 1/16 | 1,000 | 12 | 0 | 67 s | 350 MB |

The slow pairs are those that are near the limit and have many uncertain ancestors. With every father uncertain, the first row takes over six minutes. A lower `max_trials` bounds that work, but leaves more pairs undecided.
