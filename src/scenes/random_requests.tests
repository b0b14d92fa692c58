// Made-up requests to every route. This takes minutes.
import server/request_search
import ../main { with_server }
import ./fixtures { set_up_town }

with main

// Each seed takes seconds to get going, so a few long searches cost less than many short ones.
type SearchSeed = request_search.Seed where it < 32

test "no request panics or gets a 500" (seed: SearchSeed) {
  set_time_limit(10m)

  // A town's people can't save through these, since only staff may call them.
  staff_only = [
    "POST /accounts",
    "POST /accounts/:id/token",
    "DELETE /accounts/:id",
    "POST /towns",
    "PUT /towns/:town/members/:account",
    "DELETE /towns/:town/members/:account",
  ]
  request_search.run(with_server, seed, set_up_town, except: staff_only, requests: 1_000)
}
