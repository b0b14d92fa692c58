import ./samples { links_of }

fn waves_of(links: [Link]) -> Waves { Waves.of(Network.of(links)) }

fn two_districts() -> Waves {
  waves_of(links_of(90, [(1, 2, 50, 0), (2, 3, 60, 0)]) + links_of(60, [(8, 9, -10, 0)]))
}

// Each junction's master, and when it turns green.
fn Waves.summary(self, chosen: [JunctionId]) -> List<(JunctionId, Int)> {
  @timings(chosen).values().map(timing => (timing.master, timing.green_at))
}

test "with no choice, a group's master is its first junction" {
  expect two_districts().summary([]) == [(1, 0), (1, 50), (1, 20), (8, 0), (8, 50)]
}

test "the latest choice in each group is its master" {
  expect two_districts().summary([2, 9, 3, 77]) == [(3, 70), (3, 30), (3, 0), (9, 10), (9, 0)]
}

test "an empty network has no timings" { expect waves_of([]).timings([1]).is_empty() }
