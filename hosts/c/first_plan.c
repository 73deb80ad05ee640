#include "panda.h"

#include <inttypes.h>
#include <stdio.h>

static int report(panda_Problem *problem) {
  panda_Text message = panda_Problem_message(problem);
  fprintf(stderr, "%.*s\n", (int)message.size, message.data);
  panda_drop_Text(&message);
  panda_drop_Problem(problem);
  return 1;
}

int main(void) {
  // #2 is a daughter of #4 or #5. The other parents are wild.
  panda_Animal animals[] = {
      {.id = 1, .sex = panda_Sex_female, .status = panda_Status_available, .age = 10},
      {.id = 2, .sex = panda_Sex_female, .status = panda_Status_available, .age = 6,
       .fathers = {.data = (int64_t[]){4, 5}, .size = 2}},
      {.id = 3, .sex = panda_Sex_male, .status = panda_Status_available, .age = 9},
      {.id = 4, .sex = panda_Sex_male, .status = panda_Status_available, .age = 14},
      {.id = 5, .sex = panda_Sex_male, .status = panda_Status_available, .age = 15},
  };
  panda_StudbookOrProblem studbook = panda_Studbook_new((panda_AnimalSlice){animals, 5});
  if (studbook.kind == panda_StudbookOrProblem_failed) return report(&studbook.failed);

  panda_Policy policy = {
      .limit = {.numerator = 1, .denominator = 16, .max_trials = panda_usual_max_trials},
      .female_ages = {.youngest = 5, .oldest = 20},
      .male_ages = {.youngest = 6, .oldest = 22},
      .max_pairs = 9,
      .max_pairs_per_male = 1,
  };
  panda_Decisions decisions = {.bars = {.data = &(panda_Couple){.female = 1, .male = 3}, .size = 1}};
  panda_PlanOrProblem plan = panda_Studbook_plan(&studbook.ok, &policy, &decisions);
  panda_drop_Studbook(&studbook.ok);
  if (plan.kind == panda_PlanOrProblem_failed) return report(&plan.failed);

  for (size_t at = 0; at < plan.ok.pairs.size; at++) {
    const panda_PlannedPair *planned = &plan.ok.pairs.data[at];
    printf("Pair #%" PRId64 " with #%" PRId64 ", score %.3f", planned->pair.female,
           planned->pair.male, panda_Fraction_to_double(&planned->pair.score));
    if (planned->standby.is_some) printf(", standby #%" PRId64, planned->standby.value.male);
    putchar('\n');
  }
  panda_drop_Plan(&plan.ok);
}
