// Runs the real server beside a new database, on a simulated network and clock. The tests that
// do that are in scenes/, a file to a subject, and each file begins with `with main`.
import keys { FakeKeys }
import sql
import server/db { Schema }
import server/scenarios
import server/test_db

pub const admin_token: Str = "the admin's token for tests"

with scenarios

// The test database accepts any client, so its password is empty.
with Keys, KeyChecks =
  FakeKeys.with_keys([("DATABASE_URL", "".bytes), ("ADMIN_TOKEN", admin_token.bytes)])

pub fn with_server(scene: fn()) { test_db.run(main, database.Migrations.steps, scene) }

// Earlier releases, and how many of database.stet's steps each one had.
pub table Release        | steps: Size {
  first                  | 17  // up to link_is_removed_in_draft
  before_closed_accounts | 44  // up to add_street_name_key
  before_tolerances      | 49  // up to closed_account_has_no_duty
  before_wider_names     | 51  // up to link_keeps_its_wanted_offset
}

// Runs the server on that release's database, which has these rows. It migrates them as it starts.
pub fn with_upgrade_from(release: Release, rows: [Sql], scene: fn()) {
  test_db.run(main, database.Migrations.steps[..release.steps], inserts: rows, scene)
}
