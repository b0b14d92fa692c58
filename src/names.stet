// Which names may be entered.
import error
import sql
import unicode
import server/db { Tx }
import server/row

// What people call an account, a town, a junction, a plan or a street. Saved names are read as
// Text, since older ones may be blank.
pub type Name = Text
  where 1 <= it.char_count() <= 100 and it.chars.any(c => is_visible(c)),
    "must be 1 to 100 characters, and not blank"

// scenes/junctions.tests checks that `name_key`, in database.stet, agrees with this.
fn is_visible(c: Char) -> Bool {
  not (c.is_space() or unicode.category(c) is :control or unicode.is_default_ignorable(c))
}

// Fails if the name that was just saved for row `id` looks like that of another of these rows. The
// refusal calls that row a `noun`.
pub fn require_unique<T: sql.Named>(edit tx: Tx, rows: sql.Rows<T>, noun: Literal, id: Int) {
  key = row.required(tx.one<Text>("select name_key from {rows} where id = {id}"))
  alike = rows.where("name_key = {key}")
  if tx.one<Int>("select id from {alike} where id <> {id} limit 1") is some(other) {
    fail error.conflict("{noun} {other} already has that name")
  }
}
