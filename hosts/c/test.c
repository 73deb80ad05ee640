// Calls each export from C, as a studbook program would, and frees all that it's given.
#include "panda.h"

#include <assert.h>
#include <string.h>

#define COUNT(array) (sizeof(array) / sizeof *(array))
#define AVAILABLE(number, years) .id = number, .status = panda_Status_available, .age = years
#define FEMALE(number, years) AVAILABLE(number, years), .sex = panda_Sex_female
#define MALE(number, years) AVAILABLE(number, years), .sex = panda_Sex_male
#define MOTHER(number) .mother = {.is_some = true, .value = number}
#define FATHERS(...) \
  .fathers = {.data = (int64_t[]){__VA_ARGS__}, .size = COUNT(((int64_t[]){__VA_ARGS__}))}

// Compares a text from the library, and frees it.
static bool text_is(panda_Text text, const char *expected) {
  bool is_same = text.size == strlen(expected) && memcmp(text.data, expected, text.size) == 0;
  panda_drop_Text(&text);
  return is_same;
}

// #5 and #6 are half siblings if #3 is the father of both.
static panda_Studbook open_studbook(void) {
  panda_Animal animals[] = {
      {MALE(6, 9), MOTHER(2), FATHERS(3, 4)},
      {FEMALE(5, 9), MOTHER(1), FATHERS(3)},
      {FEMALE(1, 16)}, {FEMALE(2, 16)}, {MALE(3, 16)}, {MALE(4, 16)},
  };
  panda_StudbookOrProblem opened = panda_Studbook_new((panda_AnimalSlice){animals, COUNT(animals)});
  assert(opened.kind == panda_StudbookOrProblem_ok);

  // The studbook has its own copy, so the caller is free to change these.
  animals[0].fathers.data[0] = 99;
  return opened.ok;
}

static void test_loop_is_shown(void) {
  panda_Animal animals[] = {{FEMALE(1, 9), FATHERS(2, 3)}, {MALE(2, 9)}, {MALE(3, 9), MOTHER(1)}};
  panda_StudbookOrProblem opened = panda_Studbook_new((panda_AnimalSlice){animals, COUNT(animals)});
  assert(opened.kind == panda_StudbookOrProblem_failed);
  assert(opened.failed.kind == panda_Problem_own_ancestor);

  panda_IntList loop = opened.failed.own_ancestor;
  assert(loop.size == 3 && loop.data[0] == 1 && loop.data[1] == 3 && loop.data[2] == 1);
  assert(text_is(panda_Problem_message(&opened.failed),
                 "an animal is its own ancestor: #1, child of #3, child of #1"));
  panda_drop_Problem(&opened.failed);
}

static void test_young_parent_is_shown(void) {
  panda_Animal animals[] = {{FEMALE(1, 8), MOTHER(2)}, {FEMALE(2, 2)}};
  panda_StudbookOrProblem opened = panda_Studbook_new((panda_AnimalSlice){animals, COUNT(animals)});
  assert(opened.kind == panda_StudbookOrProblem_failed);
  assert(opened.failed.kind == panda_Problem_parent_not_older);
  assert(opened.failed.parent_not_older.cub == 1 && opened.failed.parent_not_older.parent == 2);
  panda_drop_Problem(&opened.failed);
}

static void test_founders(const panda_Studbook *studbook) {
  panda_ContributionListOrProblem found = panda_Studbook_founders_of(studbook, 6);
  assert(found.kind == panda_ContributionListOrProblem_ok && found.ok.size == 3);
  const panda_Contribution *last = &found.ok.data[2];
  assert(last->founder.kind == panda_Founder_animal && last->founder.animal == 4);
  assert(text_is(panda_Fraction_to_text(&last->share), "1/4"));
  assert(panda_Fraction_to_double(&last->share) == 0.25);
  panda_drop_ContributionList(&found.ok);

  found = panda_Studbook_founders_of(studbook, 7);
  assert(found.kind == panda_ContributionListOrProblem_failed);
  assert(text_is(panda_Problem_message(&found.failed), "#7 has no record"));
  panda_drop_Problem(&found.failed);

  panda_ContributionList population = panda_Studbook_population_founders(studbook);
  assert(population.size == 4 && text_is(panda_Fraction_to_text(&population.data[3].share), "5/24"));
  panda_drop_ContributionList(&population);
}

static void test_relationship(const panda_Studbook *studbook) {
  panda_RelationshipOrProblem found = panda_Studbook_relationship(studbook, 5, 6);
  assert(found.kind == panda_RelationshipOrProblem_ok);
  assert(text_is(panda_Fraction_to_text(&found.ok.kinship), "1/16"));
  assert(found.ok.shared_ancestors.size == 1 && found.ok.shared_ancestors.data[0].id == 3);
  panda_drop_Relationship(&found.ok);
}

static void test_refusal(const panda_Studbook *studbook) {
  panda_Limit limit = {.numerator = 1, .denominator = 16, .max_trials = panda_usual_max_trials};
  panda_RefusalOrNoneOrProblem found = panda_Studbook_refusal(studbook, 5, 6, &limit);
  assert(found.kind == panda_RefusalOrNoneOrProblem_ok);
  assert(found.ok.is_some && found.ok.value.kind == panda_Refusal_over_limit);

  const panda_Possibility *possibility = &found.ok.value.over_limit;
  assert(possibility->fathers.size == 1);
  assert(possibility->fathers.data[0].cub == 6 && possibility->fathers.data[0].father == 3);
  assert(text_is(panda_Fraction_to_text(&possibility->least_kinship), "1/8"));
  panda_drop_Refusal(&found.ok.value);

  limit.denominator = 8;
  found = panda_Studbook_refusal(studbook, 5, 6, &limit);
  assert(found.kind == panda_RefusalOrNoneOrProblem_ok && !found.ok.is_some);
}

static const panda_Policy policy = {
    .limit = {.numerator = 1, .denominator = 16, .max_trials = panda_usual_max_trials},
    .female_ages = {.youngest = 5, .oldest = 20},
    .male_ages = {.youngest = 6, .oldest = 22},
    .max_pairs = 10,
    .max_pairs_per_male = 1,
};

static void test_recommend(const panda_Studbook *studbook) {
  panda_AdviceOrProblem advice = panda_Studbook_recommend(studbook, &policy);
  assert(advice.kind == panda_AdviceOrProblem_ok && advice.ok.pairs.size == 2);

  const panda_Recommendation *best = &advice.ok.pairs.data[0];
  assert(best->female == 1 && best->male == 4 && best->ancestors.size == 2);
  assert(text_is(panda_Fraction_to_text(&best->score), "11/96"));
  assert(advice.ok.refused.size == 1);
  assert(advice.ok.refused.data[0].female == 5 && advice.ok.refused.data[0].male == 6);
  panda_drop_Advice(&advice.ok);

  advice = panda_Studbook_recommend(studbook, &(panda_Policy){0});
  assert(advice.kind == panda_AdviceOrProblem_failed && advice.failed.kind == panda_Problem_bad_limit);
  panda_drop_Problem(&advice.failed);
}

static void test_plan(const panda_Studbook *studbook) {
  panda_PlanOrProblem plan = panda_Studbook_plan(studbook, &policy, &(panda_Decisions){0});
  assert(plan.kind == panda_PlanOrProblem_ok && plan.ok.pairs.size == 2);
  assert(plan.ok.pairs.data[0].pair.female == 1 && !plan.ok.pairs.data[0].is_requested);
  panda_drop_Plan(&plan.ok);

  panda_Mating mating = {.female = 5, .males = {.data = (int64_t[]){6, 4}, .size = 2}};
  panda_Couple requests[] = {{.female = 1, .male = 4}, {.female = 2, .male = 3}};
  panda_Decisions decisions = {
      .matings = {.data = &mating, .size = 1},
      .bars = {.data = &(panda_Couple){.female = 1, .male = 3}, .size = 1},
      .requests = {.data = requests, .size = COUNT(requests)},
  };
  plan = panda_Studbook_plan(studbook, &policy, &decisions);
  assert(plan.kind == panda_PlanOrProblem_ok && plan.ok.pairs.size == 1);
  assert(plan.ok.pairs.data[0].pair.female == 2 && plan.ok.pairs.data[0].is_requested);
  assert(plan.ok.warnings.size == 1 && plan.ok.warnings.data[0].male == 6);
  assert(plan.ok.declined.size == 1);
  assert(plan.ok.declined.data[0].reason.kind == panda_Objection_male_full);

  assert(plan.ok.left_out.size == 1 && plan.ok.left_out.data[0].female == 1);
  const panda_Obstacle *reason = &plan.ok.left_out.data[0].reason;
  assert(reason->kind == panda_Obstacle_males_full && reason->males_full.size == 2);
  assert(reason->males_full.data[0] == 4 && reason->males_full.data[1] == 6);
  panda_drop_Plan(&plan.ok);

  mating.males.size = 0;
  plan = panda_Studbook_plan(studbook, &policy, &decisions);
  assert(plan.kind == panda_PlanOrProblem_failed);
  assert(text_is(panda_Problem_message(&plan.failed), "#5 has a mating with no male"));
  panda_drop_Problem(&plan.failed);
}

static void test_standby(const panda_Studbook *studbook) {
  panda_Policy one_pair = policy;
  one_pair.max_pairs = 1;
  panda_PlanOrProblem plan = panda_Studbook_plan(studbook, &one_pair, &(panda_Decisions){0});
  assert(plan.kind == panda_PlanOrProblem_ok && plan.ok.pairs.data[0].standby.is_some);

  const panda_Recommendation *standby = &plan.ok.pairs.data[0].standby.value;
  assert(standby->female == 1 && standby->male == 3 && standby->ancestors.size == 2);
  assert(text_is(panda_Fraction_to_text(&standby->score), "13/96"));
  assert(text_is(panda_Fraction_to_text(&standby->relationship.kinship), "0"));
  panda_drop_Plan(&plan.ok);

  // Her other males are her father and a male who may be her half brother.
  panda_Decisions decisions = {
      .requests = {.data = &(panda_Couple){.female = 5, .male = 4}, .size = 1}};
  plan = panda_Studbook_plan(studbook, &one_pair, &decisions);
  assert(plan.kind == panda_PlanOrProblem_ok && plan.ok.pairs.size == 1);
  assert(plan.ok.pairs.data[0].is_requested && !plan.ok.pairs.data[0].standby.is_some);
  panda_drop_Plan(&plan.ok);
}

// One trial can't tell whether #5 and #6 are half siblings.
static void test_undecided(const panda_Studbook *studbook) {
  panda_Policy hasty = policy;
  hasty.limit.max_trials = 1;
  hasty.max_pairs = 1;
  panda_Couple *couple = &(panda_Couple){.female = 5, .male = 4};
  panda_Decisions decisions = {.requests = {.data = couple, .size = 1}};
  panda_PlanOrProblem plan = panda_Studbook_plan(studbook, &hasty, &decisions);
  assert(plan.kind == panda_PlanOrProblem_ok && !plan.ok.pairs.data[0].standby.is_some);
  assert(plan.ok.pairs.data[0].undecided.size == 1 && plan.ok.pairs.data[0].undecided.data[0] == 6);
  panda_drop_Plan(&plan.ok);

  decisions = (panda_Decisions){.bars = {.data = couple, .size = 1}};
  plan = panda_Studbook_plan(studbook, &hasty, &decisions);
  assert(plan.kind == panda_PlanOrProblem_ok && plan.ok.left_out.size == 2);

  const panda_LeftOut *her = &plan.ok.left_out.data[1];
  assert(her->female == 5 && her->reason.kind == panda_Obstacle_all_refused);
  assert(her->undecided.size == 1 && her->undecided.data[0] == 6);
  panda_drop_Plan(&plan.ok);
}

int main(void) {
  test_loop_is_shown();
  test_young_parent_is_shown();

  panda_Studbook studbook = open_studbook();
  test_founders(&studbook);
  test_relationship(&studbook);
  test_refusal(&studbook);
  test_recommend(&studbook);
  test_plan(&studbook);
  test_standby(&studbook);
  test_undecided(&studbook);
  panda_drop_Studbook(&studbook);
}
