// Plans a season in which the males run out, and checks the plan and its page faults. Those are
// steady from run to run, where its time isn't.
#include "made_up.h"
#include "panda.h"

#include <assert.h>
#include <stdio.h>
#include <sys/resource.h>

enum { first_breeder = 600, mating_count = 20 };

// The plan's memory is about 3,000 pages.
enum { max_page_faults = 10000 };

static long page_faults(void) {
  struct rusage usage;
  getrusage(RUSAGE_SELF, &usage);
  return usage.ru_minflt;
}

int main(void) {
  panda_Studbook studbook = make_studbook(8, 100, 25);
  panda_Policy policy = {
      .limit = {.numerator = 1, .denominator = 8, .max_trials = panda_usual_max_trials},
      .female_ages = {.youngest = 5, .oldest = 20},
      .male_ages = {.youngest = 6, .oldest = 22},
      .max_pairs = 999,
      .max_pairs_per_male = 1,
  };

  int64_t males[mating_count][3];
  panda_Mating matings[mating_count];
  for (int at = 0; at < mating_count; at++) {
    for (int next = 0; next < 3; next++) males[at][next] = first_breeder + 6 * at + 2 * next + 1;
    matings[at] =
        (panda_Mating){.female = first_breeder + 2 * at, .males = {.data = males[at], .size = 3}};
  }

  panda_Decisions decisions = {.matings = {.data = matings, .size = mating_count}};
  long before = page_faults();
  panda_PlanOrProblem plan = panda_Studbook_plan(&studbook, &policy, &decisions);
  long faults = page_faults() - before;

  assert(plan.kind == panda_PlanOrProblem_ok);
  assert(plan.ok.pairs.size == 40 && plan.ok.left_out.size == 40);
  assert(plan.ok.warnings.size == 1 && plan.ok.refused.size == 1);
  for (size_t at = 0; at < 40; at++) {
    assert(!plan.ok.pairs.data[at].standby.is_some);
    assert(plan.ok.left_out.data[at].reason.kind == panda_Obstacle_males_full);
  }
  panda_drop_Plan(&plan.ok);
  panda_drop_Studbook(&studbook);

  fprintf(stderr, "the males ran out with %ld page faults\n", faults);
  return faults > max_page_faults;
}
