import /tests/herds { at_most, random_herd }
import ./pedigree { Pedigree }

test "a pair's answer doesn't depend on who was screened before" (
  seed: u64,
  pairs: List<(u8, u8)>,
  trials: u8,
) {
  pedigree = Pedigree(random_herd(seed, 20))
  limit = Limit { ..at_most(1, 8), max_trials: 1 + trials % 8 }
  var used = Scratch {}
  for (one, other) in pairs {
    var fresh = Scratch {}
    expect refusal(pedigree, one % 20, other % 20, limit, edit used)
      == refusal(pedigree, one % 20, other % 20, limit, edit fresh)
  }
}
