// Checks, on drawn seasons, that a call doesn't keep freeing memory and asking for it again.
//
// Whether malloc really hands freed pages back depends on what happens to lie above them. So this
// counts the bytes that it would take from the system if it always could.
#include "made_up.h"
#include "panda.h"

#include <assert.h>
#include <stddef.h>
#include <stdio.h>
#include <stdlib.h>
#include <string.h>

enum { seasons = 20, max_width = 40 };

// How many freed bytes the allocator keeps, which is glibc's default.
enum { slack = 128 << 10 };

static struct { size_t in_use, held, most_held, taken; } memory;

static void count(size_t freed, size_t allocated) {
  memory.in_use = memory.in_use - freed + allocated;
  if (memory.held > memory.in_use + slack) memory.held = memory.in_use + slack;
  if (memory.held < memory.in_use) {
    memory.taken += memory.in_use - memory.held;
    memory.held = memory.in_use;
  }
  if (memory.most_held < memory.held) memory.most_held = memory.held;
}

// Each block follows one of these.
typedef union { size_t size; max_align_t alignment; } Header;

static void *resize(void *block, size_t size) {
  Header *header = block ? (Header *)block - 1 : NULL;
  count(header ? header->size : 0, size);
  header = realloc(header, sizeof *header + size);
  assert(header);
  header->size = size;
  return header + 1;
}

static void *allocate(size_t size) { return resize(NULL, size); }

static void *allocate_zeros(size_t size) { return memset(allocate(size), 0, size); }

static void release(void *block) {
  if (!block) return;
  Header *header = (Header *)block - 1;
  count(header->size, 0);
  free(header);
}

static void start_counting(void) {
  memory.held = memory.most_held = memory.in_use;
  memory.taken = 0;
}

// Whether the call took at most twice what it needed at its peak. Its result has to be freed first.
static bool was_thrifty(int season, const char *call) {
  size_t needed = memory.most_held - memory.in_use;
  if (memory.taken <= 2 * needed) return true;
  fprintf(stderr, "season %d: %s took %zu KB, and needed %zu KB\n", season, call,
          memory.taken >> 10, needed >> 10);
  return false;
}

// The herd is deep and narrow, so that a pair's tables are large beside the rest of a plan. The
// males may run out, the season may fill, or the limit may refuse most pairs.
static bool check_season(int season) {
  int generations = 8 + random_below(5), width = max_width - 2 * random_below(8);
  panda_Studbook studbook = make_studbook(generations, width, random_below(40));
  int trials = 1 + random_below(8);
  panda_Policy policy = {
      .limit = {.numerator = 1, .denominator = 3 + random_below(5), .max_trials = trials},
      .female_ages = {.youngest = 5, .oldest = 20},
      .male_ages = {.youngest = 6, .oldest = random_below(2) ? 22 : 10},
      .max_pairs = random_below(2) ? width : random_below(width),
      .max_pairs_per_male = 1 + (random_below(4) == 0),
  };

  int first = (generations - 2) * width, decided = random_below(width / 3);
  int64_t males[max_width][2];
  panda_Mating matings[max_width];
  panda_Couple requests[max_width];
  for (int at = 0; at < decided; at++) {
    for (int next = 0; next < 2; next++) males[at][next] = first + 4 * at + 2 * next + 1;
    matings[at] = (panda_Mating){.female = first + 2 * at, .males = {.data = males[at], .size = 2}};
    requests[at] = random_couple(first, width);
  }
  panda_Decisions decisions = {.matings = {.data = matings, .size = decided},
                               .requests = {.data = requests, .size = decided}};

  start_counting();
  panda_PlanOrProblem plan = panda_Studbook_plan(&studbook, &policy, &decisions);
  assert(plan.kind == panda_PlanOrProblem_ok);
  panda_drop_Plan(&plan.ok);
  bool passed = was_thrifty(season, "plan");

  start_counting();
  panda_AdviceOrProblem advice = panda_Studbook_recommend(&studbook, &policy);
  assert(advice.kind == panda_AdviceOrProblem_ok);
  panda_drop_Advice(&advice.ok);
  passed &= was_thrifty(season, "recommend");

  panda_drop_Studbook(&studbook);
  return passed;
}

int main(void) {
  static const panda_Allocator counting = {allocate, allocate_zeros, resize, release};
  panda_use_allocator(&counting);

  bool passed = true;
  for (int season = 0; season < seasons; season++) passed &= check_season(season);
  return !passed;
}
