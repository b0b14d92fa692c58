import unicode

// What people call an account, a town, a junction, a plan or a street. Saved names are read as
// Text, since older ones may be blank.
pub type Name = Text
  where 1 <= it.char_count() <= 100 and it.chars.any(c => is_visible(c)),
    "must be 1 to 100 characters, and not blank"

// scenes/junctions.tests checks that `name_key`, in database.stet, agrees with this.
fn is_visible(c: Char) -> Bool {
  not (c.is_space() or unicode.category(c) is :control or unicode.is_default_ignorable(c))
}
