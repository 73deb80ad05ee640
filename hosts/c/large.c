// Plans a season for a large, made-up studbook, checks the advice and says how long it took.
#include "made_up.h"
#include "panda.h"

#include <assert.h>
#include <stdio.h>
#include <stdlib.h>
#include <time.h>

enum { pairs_per_male = 2 };

static void check_pair(const panda_Recommendation *pair, double limit) {
  assert(pair->female % 2 == 0 && pair->male % 2 == 1);
  assert(panda_Fraction_to_double(&pair->relationship.kinship) <= limit);

  double left = panda_Fraction_to_double(&pair->score);
  for (size_t at = 0; at < pair->ancestors.size; at++) {
    left -= panda_Fraction_to_double(&pair->ancestors.data[at].part_of_score);
  }
  assert(-1e-12 < left && left < 1e-12);
}

static double seconds(void) { return (double)clock() / CLOCKS_PER_SEC; }

static void recommend(const panda_Studbook *studbook, const panda_Policy *policy) {
  panda_AdviceOrProblem advice = panda_Studbook_recommend(studbook, policy);
  assert(advice.kind == panda_AdviceOrProblem_ok);
  for (size_t at = 0; at < advice.ok.pairs.size; at++) {
    check_pair(&advice.ok.pairs.data[at], 1.0 / policy->limit.denominator);
  }

  size_t undecided = 0;
  for (size_t at = 0; at < advice.ok.refused.size; at++) {
    undecided += advice.ok.refused.data[at].reason.kind == panda_Refusal_undecided;
  }
  printf("%zu pairs, %zu refused, %zu undecided\n", advice.ok.pairs.size, advice.ok.refused.size,
         undecided);
  panda_drop_Advice(&advice.ok);
}

// There are `width` females of breeding age, and as many males, with ids from `first`. Each of the
// first `count` females has mated with up to three males, and there are as many bars and requests.
static void plan(const panda_Studbook *studbook, const panda_Policy *policy, int first, int width,
                 int count) {
  int64_t males[width][max_fathers];
  panda_Mating matings[width];
  panda_Couple bars[width], requests[width];
  for (int at = 0; at < count; at++) {
    int male = random_below(width);
    for (int next = 0; next < max_fathers; next++) {
      males[at][next] = first + 2 * ((male + next) % width) + 1;
    }
    matings[at] = (panda_Mating){.female = first + 2 * at,
                                 .males = {.data = males[at], .size = 1 + at % max_fathers}};
    bars[at] = random_couple(first, width);
    requests[at] = random_couple(first, width);
  }

  panda_Decisions decisions = {
      .matings = {.data = matings, .size = count},
      .bars = {.data = bars, .size = count},
      .requests = {.data = requests, .size = count},
  };
  panda_PlanOrProblem plan = panda_Studbook_plan(studbook, policy, &decisions);
  assert(plan.kind == panda_PlanOrProblem_ok);
  assert(count + plan.ok.pairs.size + plan.ok.left_out.size == (size_t)width);
  size_t standbys = 0, for_full_season = 0;
  for (size_t at = 0; at < plan.ok.left_out.size; at++) {
    for_full_season += plan.ok.left_out.data[at].reason.kind == panda_Obstacle_season_full;
  }

  for (size_t at = 0; at < plan.ok.pairs.size; at++) {
    const panda_PlannedPair *planned = &plan.ok.pairs.data[at];
    check_pair(&planned->pair, 1.0 / policy->limit.denominator);
    if (!planned->standby.is_some) continue;

    const panda_Recommendation *standby = &planned->standby.value;
    assert(standby->female == planned->pair.female && standby->male != planned->pair.male);
    check_pair(standby, 1.0 / policy->limit.denominator);
    standbys++;
  }

  printf("%zu pairs, %zu standbys, %zu warnings, %zu declined, %zu left out, %zu for a full season\n",
         plan.ok.pairs.size, standbys, plan.ok.warnings.size, plan.ok.declined.size,
         plan.ok.left_out.size, for_full_season);
  panda_drop_Plan(&plan.ok);
}

static int usage(void) {
  fputs("usage: large GENERATIONS WIDTH PERCENT_UNCERTAIN LIMIT_DENOMINATOR [MATINGS MAX_PAIRS]\n"
        "WIDTH is the size of a generation, which is even and at least 6.\n"
        "MATINGS is from 0 to WIDTH, and needs two generations.\n", stderr);
  return 2;
}

int main(int argc, char **argv) {
  if (argc != 5 && argc != 7) return usage();
  bool is_plan = argc == 7;
  int generations = atoi(argv[1]), width = atoi(argv[2]), matings = is_plan ? atoi(argv[5]) : 0;
  if (generations < 1 || width < 2 * max_fathers || width % 2) return usage();
  if (is_plan && (generations < 2 || matings < 0 || matings > width)) return usage();

  panda_Studbook studbook = make_studbook(generations, width, atoi(argv[3]));
  double opened_at = seconds();

  panda_Policy policy = {
      .limit = {.numerator = 1, .denominator = atoi(argv[4]), .max_trials = panda_usual_max_trials},
      .female_ages = {.youngest = 5, .oldest = 20},
      .male_ages = {.youngest = 6, .oldest = 22},
      .max_pairs = is_plan ? atoi(argv[6]) : width,
      .max_pairs_per_male = pairs_per_male,
  };
  if (is_plan) {
    plan(&studbook, &policy, (generations - 2) * width, width, matings);
  } else {
    recommend(&studbook, &policy);
  }

  fprintf(stderr, "opened in %.2f s, planned in %.2f s\n", opened_at, seconds() - opened_at);
  panda_drop_Studbook(&studbook);
}
