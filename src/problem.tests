const mention = ParentLink { cub: 2, parent: 1 }

fn message_of(problem: Problem) -> Text { problem.message() }

test message_of {
  :repeated_id(1)             => "#1 has more than one record"
  :missing_parent(mention)    => "#2 lists #1 as a parent, who has no record"
  :mother_not_female(mention) => "#2 lists #1 as its mother, who isn't female"
  :father_not_male(mention)   => "#2 lists #1 as a father, who isn't male"
  :repeated_father(mention)   => "#2 lists #1 as a father more than once"
  :negative_age(1)            => "#1 is available for breeding, but has a negative age"
}
