// The ways in which a caller's records or questions can be wrong.

// A record's mention of its mother, or of a possible father.
pub data ParentLink { cub: Int, parent: Int }

// Why a call was rejected. Animals are named by their studbook numbers.
pub type Problem =
  | repeated_id(Int)
  | missing_parent(ParentLink)
  // Each animal lists the next as a parent, and the last is the first one again.
  | own_ancestor(List<Int>)
  | mother_not_female(ParentLink)
  | father_not_male(ParentLink)
  | repeated_father(ParentLink)
  | negative_age(Int)
  | unknown_animal(Int)
  | bad_limit
  | bad_ages
  | bad_pair_count
  // The animal's sex is wrong for its place in a mating, a bar or a request, or is unknown.
  | not_female(Int)
  | not_male(Int)
  // This names the mating's female.
  | mating_without_male(Int)
  | repeated_male(Int)
  | mated_female_gone(Int)
  | repeated_mating(Int)
  // Both are living. It's only shown for records that have no other problem.
  | parent_not_older(ParentLink)

pub Problem is Shown {
  fn text(self) -> Text { @message() }
}

// Describes the problem in English.
export fn Problem.message(self) -> Text {
  match self {
    :repeated_id(id) => "#{id} has more than one record"
    :missing_parent(link) => "#{link.cub} lists #{link.parent} as a parent, who has no record"
    :own_ancestor(ids) => {
      "an animal is its own ancestor: " + ids.map(id => "#{id}").join(", child of ")
    }
    :mother_not_female(link) => "#{link.cub} lists #{link.parent} as its mother, who isn't female"
    :father_not_male(link) => "#{link.cub} lists #{link.parent} as a father, who isn't male"
    :repeated_father(link) => "#{link.cub} lists #{link.parent} as a father more than once"
    :negative_age(id) => "#{id} is available for breeding, but has a negative age"
    :unknown_animal(id) => "#{id} has no record"
    :bad_limit => "the limit has to be a fraction from 0 to 1, with max_trials of at least 1"
    :bad_ages => "breeding ages can't be negative, and the youngest can't be above the oldest"
    :bad_pair_count => "max_pairs can't be negative, and max_pairs_per_male has to be at least 1"
    :not_female(id) => "#{id} is listed as a female, but isn't recorded as one"
    :not_male(id) => "#{id} is listed as a male, but isn't recorded as one"
    :mating_without_male(id) => "#{id} has a mating with no male"
    :repeated_male(id) => "#{id} is listed more than once in one mating"
    :mated_female_gone(id) => "#{id} has a mating, but is gone"
    :repeated_mating(id) => "#{id} has more than one mating"
    :parent_not_older(link) => "#{link.cub} lists #{link.parent} as a parent, who isn't older"
  }
}
