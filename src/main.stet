// A service that derives green waves' timings, and finds the loops of streets that can't agree. Any
// number of copies can share the database. NOTES.md has the rules that must always hold.

import cores
import keys
import settings
import system
import server/config
import server/db { Db }
import server/http
import server/owned
import server/tables
import ./access { Login, Role }
import ./accounts
import ./approvals
import ./database
import ./fit_routes
import ./junctions
import ./merging
import ./plans
import ./reviews
import ./streets
import ./timings
import ./towns

// No route approves a plan but the one that checks its loops.
claim never uses access.Reviewer.approve except [approvals.approve]

// No route moves links between junctions but the one that starts a revision of each of their plans.
claim never uses access.Engineer.move_links except [merging.merge]

// A town's rows are only reached through the caller's membership of it. Staff reach three tables,
// which have no junctions or plans.
claim never uses tables.Admits.admit_in except [access.admit_member]
claim never uses tables.OfTenant.add_tenant
claim never uses tables.OfTenant.readable_in except [access.towns_of]

claim never uses owned.Whole.for_staff except [
  access.accounts_for_staff,
  access.towns_for_staff,
  access.memberships_for_staff,
]

// Only these write to a town's junctions and plans, and each needs the right duty. A new one that
// changes what a draft shows has to start a revision, as taking a Draft does.
claim never uses tables.OfTenant.writable except [
  access.Engineer.add_junction,
  access.Engineer.rename_junction,
  access.Engineer.move_links,
  access.Engineer.remove_junction,
  access.Engineer.add_plan,
  access.Engineer.open_draft,
  access.Draft.delete,
  access.Draft.set_chosen_masters,
  access.Draft.streets,
  access.Draft.links,
  access.Reviewer.approve,
]

const max_body = 65_536

fn add_routes(edit router: http.Router<Login>) {
  accounts.add_routes(edit router)
  towns.add_routes(edit router)
  junctions.add_routes(edit router)
  merging.add_routes(edit router)
  plans.add_routes(edit router)
  streets.add_routes(edit router)

  // These work out a plan's times. The largest plan takes about 60 ms, so a slow machine could pass
  // the usual limit.
  router.with(http.Options { cpu: 2s }, group => {
    timings.add_routes(edit group)
    reviews.add_routes(edit group)
    approvals.add_routes(edit group)
    fit_routes.add_routes(edit group)
  })

  router.health("/healthz", () => true)
}

// The usual order of refusals, except that a write's 413 comes before its caller is admitted. For a
// body that's too large, the library would do that in a read-only transaction, where the locks in
// access.stet fail with 500.
data SizeFirst {}

SizeFirst is http.Order<Login> {
  fn answer(
    self,
    edit arrived: http.Arrived<Login>,
    steps: http.OrderSteps<Login>,
  ) -> http.Response {
    arrived.require_path()
    route = arrived.require_route()
    if route.writes {
      arrived.require_caller()
      arrived.read_body(steps, max_body)
    }

    arrived.run(steps, route)
  }
}

// HOSTS lists the names that the server answers to, and DATABASE_URL names the database.
fn main() {
  system.private_file_modes()  // so that this machine's other users can't read what it saves
  host = settings.host("HOST") else "127.0.0.1"
  port = settings.port("PORT") else 8080
  admin_token = Keys.get("ADMIN_TOKEN") else fail config.invalid("ADMIN_TOKEN", "it isn't set")
  if not keys.has_min_size(admin_token, 16) {
    fail config.invalid("ADMIN_TOKEN", "it's under 16 bytes, so it could be guessed")
  }

  http_config = http.Config { max_body, staff_role: Int(Role.staff) }

  // Check the settings first, since a migration can't be undone.
  http_config.validate(host)

  // A town's changes take turns, across all copies of the server, since each begins by locking the
  // town (`access.Member`).
  var opened = db.open_from_settings(db.all_read_committed())
  opened.migrate<database.Migrations>()

  // Up to four cores serve requests, and share the database's connections.
  cores.each(config.core_count(port), _ => {
    with Db = opened {
      http.serve(
        host,
        port,
        http_config,
        request => access.sign_in(request, admin_token),
        http.json_errors,
        add_routes,
        order: SizeFirst {},
      )
    }
  })
}
