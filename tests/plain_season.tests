// A plain reading of a season's rules, to compare plans with. Each cub is given a record, and each
// choice of fathers is spelled out.

import /panda { Studbook }
import /src/decisions { Couple }
import /src/fraction { Fraction }
import /src/left_out { LeftOut, Obstacle }
import /src/pedigree { Animal }
import /src/requests { Objection }
import /src/screening { Refusal }
import ./herds { couple, female, ids_of }
import ./model
import ./springs { Spring }

// The herd grows by a record for each cub.
pub data PlainSeason { studbook: Studbook, spring: Spring, cubs: List<Animal> = [] }

pub fn PlainSeason.herd(self) -> List<Animal> { @spring.herd + @cubs }

fn PlainSeason.place(self, id: Int) -> Size {
  @spring.herd.find_where(animal => animal.id == id) else panic("the herd has no #{id}")
}

pub fn PlainSeason.add_cub(edit self, her: Int, fathers: [Int]) {
  @cubs.push(Animal { ..female(1_000 + @cubs.size, her, fathers), status: :resting, age: 0 })
}

pub fn PlainSeason.can_breed(self, id: Int) -> Bool {
  animal = @spring.herd[@place(id)]
  animal.status is :available
    and if animal.sex is :female { 5 <= animal.age <= 14 } else { 6 <= animal.age <= 15 }
}

fn PlainSeason.can_meet(self, her: Int, him: Int) -> Bool {
  (@spring.herd[@place(her)].location - @spring.herd[@place(him)].location).abs() <= 1
}

fn PlainSeason.is_barred(self, her: Int, him: Int) -> Bool {
  @spring.decisions.bars.has(couple(her, him))
}

pub fn PlainSeason.is_expecting(self, her: Int) -> Bool { @cubs.any(cub => cub.mother == her) }

fn PlainSeason.is_full(self, him: Int) -> Bool {
  @cubs.count(cub => cub.fathers.has(him)) >= @spring.policy.max_pairs_per_male
}

// tests/refusals.tests compares this call with the model.
pub fn PlainSeason.refusal(self, her: Int, him: Int) -> Refusal? {
  @studbook.refusal(her, him, @spring.policy.limit) catch e { panic("{e}") }
}

pub fn PlainSeason.objection(self, her: Int, him: Int) -> Objection? {
  if @is_barred(her, him) { return :barred }
  if not @can_breed(her) or not @can_breed(him) { return :unavailable }
  if not @can_meet(her, him) { return :cannot_meet }
  if @is_expecting(her) { return :female_taken }
  if @is_full(him) { return :male_full }
  if @cubs.size >= @spring.policy.max_pairs { return :season_full }
  :refused(try @refusal(her, him))
}

fn PlainSeason.obstacle(self, her: Int) -> Obstacle {
  var males = ids_of(@spring.herd, :male).filter(him => @can_breed(him) and @can_meet(her, him))
  if males.is_empty() { return :no_male }
  males.retain(him => not @is_barred(her, him))
  if males.is_empty() { return :all_barred }
  males.retain(him => @refusal(her, him) is none)
  if males.is_empty() { return :all_refused }
  if males.all(him => @is_full(him)) { :males_full(males) } else { :season_full }
}

pub fn PlainSeason.left_out(self, her: Int) -> LeftOut {
  reason = @obstacle(her)
  undecided = ids_of(@spring.herd, :male).filter(him => {
    reason is :all_refused | :males_full(_)
      and @can_breed(him)
      and @can_meet(her, him)
      and not @is_barred(her, him)
      and @refusal(her, him) == :undecided
  })

  LeftOut { female: her, reason, undecided }
}

// Returns every female and male with their score, and the best first.
pub fn PlainSeason.ranking(self) -> List<(Couple, Fraction)> {
  herd = @herd()
  tables = model.worlds(herd).map(world => model.kinship_table(world))
  living = List.filled_by(herd.size, at => at).filter(at => herd[at].status is not :gone)
  totals = List.filled_by(
    herd.size,
    at => tables.sum(kinships => living.sum(other => kinships[at][other])),
  )

  var found = List<(Int, Int, Int, Int)>()
  for her in ids_of(@spring.herd, :female) {
    for him in ids_of(@spring.herd, :male) {
      (one, other) = (@place(her), @place(him))
      found.push(
        (totals[one] + totals[other], tables.sum(kinships => kinships[one][other]), her, him)
      )
    }
  }

  whole = 2 * tables.size * living.size * model.whole
  found.sorted().map(((total, _, her, him)) => (couple(her, him), Fraction(total, whole)))
}

// Returns the best of her other males in the ranking of the pair's turn, once the season is over.
pub fn PlainSeason.standby(
  self,
  pair: Couple,
  ranking: [(Couple, Fraction)],
  also_cleared: Int? = none,
) -> (Couple, Fraction)? {
  ranking.first_where(((other, _)) => {
    (her, him) = (other.female, other.male)
    her == pair.female
      and him != pair.male
      and @can_breed(him)
      and @can_meet(her, him)
      and not @is_barred(her, him)
      and not @is_full(him)
      and (@refusal(her, him) is none or also_cleared == him)
  })
}

pub fn PlainSeason.undecided(self, pair: Couple, ranking: [(Couple, Fraction)]) -> List<Int> {
  ids_of(@spring.herd, :male).filter(him => {
    @standby(pair, ranking, also_cleared: him).map(best => best.0.male) == him
      and @refusal(pair.female, him) == :undecided
  })
}
