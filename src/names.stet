// What people call an account, a town, a junction, a plan or a street.
pub type Name = Text
  where 1 <= it.char_count() <= 100 and not it.is_blank(),
    "must be 1 to 100 characters, and not blank"
