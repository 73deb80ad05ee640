const mention = ParentLink { cub: 2, parent: 1 }

fn message_of(problem: Problem) -> Text { problem.message() }

test message_of {
  :repeated_id(1)             => "#1 has more than one record"
  :missing_parent(mention)    => "#2 lists #1 as a parent, who has no record"
  :mother_not_female(mention) => "#2 lists #1 as its mother, who isn't female"
  :father_not_male(mention)   => "#2 lists #1 as a father, who isn't male"
  :repeated_father(mention)   => "#2 lists #1 as a father more than once"
  :negative_age(1)            => "#1 is available for breeding, but has a negative age"
  :not_female(1)              => "#1 is listed as a female, but isn't recorded as one"
  :not_male(1)                => "#1 is listed as a male, but isn't recorded as one"
  :mating_without_male(1)     => "#1 has a mating with no male"
  :repeated_male(1)           => "#1 is listed more than once in one mating"
  :mated_female_gone(1)       => "#1 has a mating, but is gone"
  :repeated_mating(1)         => "#1 has more than one mating"
}
