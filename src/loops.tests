import ./mismatches
import ./network { Network, Offset, Priority }
import ./samples { links_of }
import ./waves { Waves }

fn broken_loops(rows: [(JunctionId, JunctionId, Offset, Priority)]) -> List<List<Step>> {
  waves = Waves.of(Network.of(links_of(90, rows)))
  tracer = Tracer.of(waves.forest)
  mismatches.links_to_drop(waves).map(link => tracer.broken_loop(link))
}

test "a block's loop goes with some links and against others, and leaves out the road to it" {
  loops = broken_loops([(9, 1, 7, 5), (1, 2, 20, 5), (2, 4, 25, 1), (1, 3, 30, 5), (3, 4, 10, 5)])
  expect loops.size == 1
  expect loops[0].map(step => (step.from(), step.to(), step.offset()))
    == [(2, 4, 25), (4, 3, -10), (3, 1, -30), (1, 2, 20)]
}

type Corner = Int where 0 <= it <= 7
type Rank = Int where 0 <= it <= 2

test "every link to drop has a loop that visits no junction twice" (
  rows: List<(Corner, Corner, Offset, Rank)>,
) {
  for steps in broken_loops(rows.map(((from, to, offset, rank)) => (from, to, offset, rank))) {
    expect Set.of(steps.map(step => step.from())).size == steps.size
  }
}

test "the check rejects a loop that's open, is whole, or has a weaker link" {
  steps = links_of(90, [(1, 2, 20, 3), (2, 1, 20, 3), (2, 1, 70, 3), (2, 1, 20, 2)])
    .map(link => Step { link, is_forward: true })
  first = steps[0]
  expect is_broken_loop([first, steps[1]], first.link)
  expect not is_broken_loop([steps[1], first], first.link)
  expect not is_broken_loop([first], first.link) and not is_broken_loop([], first.link)
  expect not is_broken_loop([first, steps[each(2, 3)]], first.link)
}

test off_by {
  95, 90  => 5
  85, 90  => -5
  -95, 90 => -5
  45, 90  => 45
  -45, 90 => 45
}
