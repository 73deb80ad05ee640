// A small studbook program: it passes in a reserve's records, and prints the season's advice.
// Then it asks for a plan with standbys, and again later with what the keepers have decided.
#include "panda.h"

#include <inttypes.h>
#include <stdio.h>

#define COUNT(array) (sizeof(array) / sizeof *(array))

// The program's own records. A panda's studbook number is its row, and 0 means nobody.
enum { valley, ridge, overseas };
static struct {
  const char *name;
  panda_Sex sex;
  panda_Status status;
  int64_t age, location, mother, fathers[2];
} records[] = {
    [1] = {"Lan", panda_Sex_female, panda_Status_gone, 0, valley, 0, {0}},
    [2] = {"Shan", panda_Sex_male, panda_Status_available, 21, valley, 0, {0}},
    [3] = {"Mei", panda_Sex_female, panda_Status_resting, 19, valley, 0, {0}},
    [4] = {"Feng", panda_Sex_male, panda_Status_gone, 0, ridge, 0, {0}},
    [5] = {"Yue", panda_Sex_female, panda_Status_available, 11, valley, 1, {2}},
    [6] = {"Tao", panda_Sex_male, panda_Status_available, 9, valley, 1, {2}},
    [7] = {"Hua", panda_Sex_female, panda_Status_available, 10, overseas, 3, {2}},
    [8] = {"Song", panda_Sex_male, panda_Status_available, 8, ridge, 3, {4, 10}},
    [9] = {"Xue", panda_Sex_female, panda_Status_available, 7, ridge, 0, {4}},
    [10] = {"Lei", panda_Sex_male, panda_Status_gone, 0, ridge, 0, {0}},
};

static panda_StudbookOrProblem open_studbook(void) {
  panda_Animal animals[COUNT(records) - 1];
  for (size_t id = 1; id < COUNT(records); id++) {
    int64_t *fathers = records[id].fathers;
    animals[id - 1] = (panda_Animal){
        .id = id,
        .sex = records[id].sex,
        .status = records[id].status,
        .age = records[id].age,
        .location = records[id].location,
        .mother = {.is_some = records[id].mother != 0, .value = records[id].mother},
        .fathers = {.data = fathers, .size = (fathers[0] != 0) + (fathers[1] != 0)},
    };
  }
  return panda_Studbook_new((panda_AnimalSlice){animals, COUNT(animals)});
}

static int report(panda_Problem *problem) {
  panda_Text message = panda_Problem_message(problem);
  fprintf(stderr, "%.*s\n", (int)message.size, message.data);
  panda_drop_Text(&message);
  panda_drop_Problem(problem);
  return 1;
}

// The library's text has a size, and no zero byte at its end.
static void print_fraction(const char *before, const panda_Fraction *fraction, const char *after) {
  panda_Text text = panda_Fraction_to_text(fraction);
  printf("%s%.*s%s", before, (int)text.size, text.data, after);
  panda_drop_Text(&text);
}

static void print_pair(const char *title, const panda_Recommendation *pair, bool is_requested) {
  printf("%s %s with %s", title, records[pair->female].name, records[pair->male].name);
  if (is_requested) printf(", as requested");
  print_fraction(": score ", &pair->score, "");
  print_fraction(", kinship ", &pair->relationship.kinship, "\n");

  for (size_t at = 0; at < pair->ancestors.size; at++) {
    const panda_ScoredAncestor *ancestor = &pair->ancestors.data[at];
    print_fraction("  ", &ancestor->part_of_score, " from ");
    printf("%s (%.0f%% of the cub, %.0f%% of the population)\n", records[ancestor->id].name,
           100 * panda_Fraction_to_double(&ancestor->share_of_cub),
           100 * panda_Fraction_to_double(&ancestor->share_of_population));
  }
}

static void print_undecided(const panda_IntList *males) {
  for (size_t at = 0; at < males->size; at++) {
    printf("  %s is only undecided, so more trials may clear him\n", records[males->data[at]].name);
  }
}

static void print_planned(const panda_PlannedPair *planned) {
  print_pair("Pair", &planned->pair, planned->is_requested);
  if (planned->standby.is_some) {
    print_pair("Standby pair", &planned->standby.value, false);
  } else {
    printf("No standby for %s\n", records[planned->pair.female].name);
  }
  print_undecided(&planned->undecided);
}

static void print_refusal(const panda_Refusal *refusal) {
  if (refusal->kind == panda_Refusal_undecided) {
    puts(": couldn't be shown to be within the limit");
    return;
  }

  const panda_Possibility *possibility = &refusal->over_limit;
  print_fraction(": kinship of at least ", &possibility->least_kinship, "");
  for (size_t at = 0; at < possibility->fathers.size; at++) {
    panda_Paternity paternity = possibility->fathers.data[at];
    printf(" %s %s is %s's father", at == 0 ? "if" : "and", records[paternity.father].name,
           records[paternity.cub].name);
  }
  putchar('\n');
}

static void print_refused(const char *title, const panda_RefusedPairList *pairs) {
  for (size_t at = 0; at < pairs->size; at++) {
    const panda_RefusedPair *pair = &pairs->data[at];
    printf("%s %s with %s", title, records[pair->female].name, records[pair->male].name);
    print_refusal(&pair->reason);
  }
}

static void print_declined(const panda_DeclinedRequest *request) {
  printf("Declined %s with %s", records[request->female].name, records[request->male].name);
  switch (request->reason.kind) {
    case panda_Objection_barred: puts(": they're barred"); break;
    case panda_Objection_unavailable: puts(": one is unavailable, or outside the ages"); break;
    case panda_Objection_cannot_meet: puts(": they can't meet"); break;
    case panda_Objection_female_taken: puts(": she already has a mating or a pair"); break;
    case panda_Objection_male_full: puts(": he's full"); break;
    case panda_Objection_season_full: puts(": the season is full"); break;
    case panda_Objection_refused: print_refusal(&request->reason.refused); break;
  }
}

static void print_left_out(const panda_LeftOut *her) {
  printf("Left out %s: ", records[her->female].name);
  switch (her->reason.kind) {
    case panda_Obstacle_no_male: puts("no male can meet her"); break;
    case panda_Obstacle_all_barred: puts("all her males are barred"); break;
    case panda_Obstacle_all_refused: puts("the limit refuses all who aren't barred"); break;
    case panda_Obstacle_males_full:
      printf("her safe males are full");
      for (size_t at = 0; at < her->reason.males_full.size; at++) {
        printf("%s %s", at == 0 ? ":" : ",", records[her->reason.males_full.data[at]].name);
      }
      putchar('\n');
      break;
    case panda_Obstacle_season_full: puts("the season is full"); break;
  }
  print_undecided(&her->undecided);
}

static void print_founders(const char *title, const panda_ContributionList *contributions) {
  printf("%s: ", title);
  for (size_t at = 0; at < contributions->size; at++) {
    panda_Founder founder = contributions->data[at].founder;
    switch (founder.kind) {
      case panda_Founder_animal: printf("%s", records[founder.animal].name); break;
      case panda_Founder_mother_of: printf("%s's mother", records[founder.mother_of].name); break;
      case panda_Founder_father_of: printf("%s's father", records[founder.father_of].name); break;
    }
    print_fraction(" ", &contributions->data[at].share, at + 1 < contributions->size ? ", " : "\n");
  }
}

static panda_Route routes[] = {{.one = valley, .other = ridge}};
static const panda_Policy policy = {
    .limit = {.numerator = 1, .denominator = 16, .max_trials = panda_usual_max_trials},
    .female_ages = {.youngest = 5, .oldest = 20},
    .male_ages = {.youngest = 6, .oldest = 22},
    .routes = {.data = routes, .size = COUNT(routes)},
    .max_pairs = 5,
    .max_pairs_per_male = 1,
};

static int print_advice(const panda_Studbook *studbook) {
  panda_AdviceOrProblem result = panda_Studbook_recommend(studbook, &policy);
  if (result.kind == panda_AdviceOrProblem_failed) return report(&result.failed);

  panda_Advice *advice = &result.ok;
  for (size_t at = 0; at < advice->pairs.size; at++) {
    print_pair("Pair", &advice->pairs.data[at], false);
  }
  print_refused("Refused", &advice->refused);

  panda_ContributionList founders = panda_Studbook_population_founders(studbook);
  print_founders("Founders now", &founders);
  print_founders("With the cubs", &advice->founders_after);

  panda_drop_ContributionList(&founders);
  panda_drop_Advice(advice);
  return 0;
}

static int print_plan(const panda_Studbook *studbook, const panda_Decisions *decisions) {
  panda_PlanOrProblem result = panda_Studbook_plan(studbook, &policy, decisions);
  if (result.kind == panda_PlanOrProblem_failed) return report(&result.failed);

  panda_Plan *plan = &result.ok;
  print_refused("Warning for the mating of", &plan->warnings);
  for (size_t at = 0; at < plan->declined.size; at++) print_declined(&plan->declined.data[at]);
  for (size_t at = 0; at < plan->pairs.size; at++) print_planned(&plan->pairs.data[at]);
  print_refused("Refused", &plan->refused);
  for (size_t at = 0; at < plan->left_out.size; at++) print_left_out(&plan->left_out.data[at]);
  print_founders("With the cubs", &plan->founders_after);

  panda_drop_Plan(plan);
  return 0;
}

static int print_first_plan(const panda_Studbook *studbook) {
  puts("\nThe season's sheet has the same pairs, with their standbys.");
  return print_plan(studbook, &(panda_Decisions){0});
}

static int print_later_plan(const panda_Studbook *studbook) {
  puts("\nLater, Yue has mated with Shan and had Lei's frozen semen, and Xue has fought with Shan.");
  enum { shan = 2, yue = 5, tao = 6, song = 8, xue = 9, lei = 10 };
  int64_t males[] = {shan, lei};
  panda_Mating matings[] = {{.female = yue, .males = {.data = males, .size = COUNT(males)}}};
  panda_Couple bars[] = {{.female = xue, .male = shan}};
  panda_Couple requests[] = {
      {.female = xue, .male = shan}, {.female = xue, .male = song}, {.female = xue, .male = tao}};
  panda_Decisions decisions = {
      .matings = {.data = matings, .size = COUNT(matings)},
      .bars = {.data = bars, .size = COUNT(bars)},
      .requests = {.data = requests, .size = COUNT(requests)},
  };
  return print_plan(studbook, &decisions);
}

int main(void) {
  panda_StudbookOrProblem studbook = open_studbook();
  if (studbook.kind == panda_StudbookOrProblem_failed) return report(&studbook.failed);

  int status = print_advice(&studbook.ok);
  if (status == 0) status = print_first_plan(&studbook.ok);
  if (status == 0) status = print_later_plan(&studbook.ok);
  panda_drop_Studbook(&studbook.ok);
  return status;
}
