// Makes up a studbook of any size. The random numbers are the same in every run.
#include "panda.h"

#include <assert.h>
#include <stdlib.h>

enum { max_fathers = 3 };

static inline int random_below(int bound) {
  static uint64_t state = 1;
  state = state * 6364136223846793005u + 1442695040888963407u;
  return (int)((state >> 33) % (uint64_t)bound);
}

static inline panda_Couple random_couple(int first, int width) {
  int female = first + 2 * random_below(width), male = first + 2 * random_below(width) + 1;
  return (panda_Couple){.female = female, .male = male};
}

// Ids count up from 0, and the even ones are female. The last three generations are alive, and the
// last two are of breeding age.
static inline panda_Studbook make_studbook(int generations, int width, int percent_uncertain) {
  int count = generations * width;
  panda_Animal *animals = calloc(count, sizeof *animals);
  int64_t(*fathers)[max_fathers] = calloc(count, sizeof *fathers);
  assert(animals && fathers);

  for (int id = 0; id < count; id++) {
    int generations_ago = generations - 1 - id / width;
    animals[id] = (panda_Animal){
        .id = id,
        .sex = id % 2 ? panda_Sex_male : panda_Sex_female,
        .status = generations_ago < 3 ? panda_Status_available : panda_Status_gone,
        .age = 7 + 9 * generations_ago,
    };
    if (id < width) continue;

    int first_parent = (id / width - 1) * width, first_father = random_below(width / 2);
    int listed = random_below(100) < percent_uncertain ? 2 + random_below(max_fathers - 1) : 1;
    for (int at = 0; at < listed; at++) {
      fathers[id][at] = first_parent + 2 * ((first_father + at) % (width / 2)) + 1;
    }
    animals[id].mother = (panda_IntOrNone){true, first_parent + 2 * random_below(width / 2)};
    animals[id].fathers = (panda_IntList){.data = fathers[id], .size = listed};
  }

  panda_StudbookOrProblem opened = panda_Studbook_new((panda_AnimalSlice){animals, count});
  assert(opened.kind == panda_StudbookOrProblem_ok);
  free(fathers);
  free(animals);
  return opened.ok;
}
