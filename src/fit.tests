import random
import ./fit_model { Outcome, Wish }
import ./mismatches { links_to_drop }
import ./network { Offset, Tolerance }
import ./samples { links_of }
import ./waves { Waves }

// Each row is (from, to, wanted offset, tolerance), and they're in order of priority.
fn fit_at(cycle: Cycle, rows: [(JunctionId, JunctionId, Offset, Tolerance)]) -> List<Text> {
  var links = links_of(cycle, rows.map(((from, to, wanted, _)) => (from, to, wanted, 0)))
  for at, row in rows { links[at] = Link { ..links[at], tolerance: row.3 } }

  Fit.of(Network.of(links), none).links.map(each => {
    if each.needs is some(needs) { "needs {needs}" } else { "{each.offset()}" }
  })
}

test "an earlier link is only shifted as far as the later ones can't be" {
  expect fit_at(90, [(1, 2, 20, 2), (2, 3, 25, 2), (1, 3, 40, 3)]) == ["20", "23", "43"]
  expect fit_at(90, [(1, 2, 20, 2), (2, 3, 25, 2), (1, 3, 40, 1)]) == ["18", "23", "41"]
  expect fit_at(90, [(1, 2, 20, 2), (2, 3, 25, 2), (1, 3, 40, 0)]) == ["20", "25", "needs 1"]
}

test "a link that's kept narrows the range for the next" {
  expect fit_at(90, [(1, 2, 20, 5), (1, 2, 26, 2), (1, 2, 14, 2)]) == ["24", "24", "needs 10"]
}

test "of two aims that tie, the later is taken" {
  expect fit_at(80, [(1, 2, 20, 10), (2, 1, 20, 30)]) == ["10", "-10"]
}

test "a link keeps its own whole cycles, even at the ends of the ranges" {
  expect fit_at(80, [(1, 2, 38, 3), (2, 1, 38, 5)]) == ["38", "42"]
  expect fit_at(3600, [(1, 2, 3598, 2), (2, 1, -3600, 0)]) == ["3600", "-3600"]
  expect fit_at(3600, [(1, 2, 0, 3600), (2, 1, 1800, 0)]) == ["-1800", "1800"]
  expect fit_at(1, [(1, 2, 3600, 0), (2, 1, 7, 0)]) == ["3600", "7"]
  expect fit_at(90, []).is_empty()
}

// ## Generated networks

// Two districts, each with its own cycle. Links often tie, and some were shifted or dropped before.
fn draw_links(edit rng: random.Rng) -> List<Link> {
  (size, widest) = (2 + rng.below(9), [1, 3, 10, 100][rng.below(4)])
  cycles = [1 + rng.below(12), 40 + rng.below(60)]
  List.filled_by(rng.below(40), at => {
    (district, from, tolerance) = (rng.below(2), rng.below(size), rng.below(widest))
    wanted_offset = rng.below(401) - 200
    Link {
      id: 100 - at,
      street_id: 1,
      from: 50 * district + from,
      to: 50 * district + (from + 1 + rng.below(size - 1)) % size,
      offset: wanted_offset - tolerance + rng.below(2 * tolerance + 1),
      wanted_offset,
      tolerance,
      priority: rng.below(3),
      cycle: cycles[district],
      is_dropped: rng.below(8) == 0,
    }
  })
}

test "a fit agrees with a plain model" (seed: u64) {
  var rng = random.new(seed)
  links = draw_links(edit rng)
  cycle = if rng.below(2) == 0 { Cycle.of(1 + rng.below(100)) } else { none }
  live = links.filter(link => not link.is_dropped)
  wishes = live.map(link => {
    Link { from, to, wanted_offset, tolerance, priority, .. } = link
    Wish { from, to, wanted: wanted_offset, tolerance, priority, cycle: cycle else link.cycle }
  })

  fit = Fit.of(Network.of(links), cycle)
  expect fit.links.map(each => each.link) == live
  expect fit.links.map(each => Outcome { shift: each.shift, needs: each.needs })
    == fit_model.fit(wishes)
}

test "with its offsets, the links to drop are exactly a fit's misfits" (seed: u64) {
  var rng = random.new(seed)
  fit = Fit.of(Network.of(draw_links(edit rng)), none)
  saved = fit.links.map(each => Link { ..each.link, offset: each.offset() })
  expect links_to_drop(Waves.of(Network.of(saved))).map(link => link.id)
    == fit.misfits().map(link => link.id)
}

test "wanted offsets that agree around every loop are left alone" (seed: u64) {
  var rng = random.new(seed)
  greens = List.filled_by(100, _ => rng.below(500))
  links = draw_links(edit rng).map(link => {
    if link.is_dropped { return link }
    wanted_offset = greens[link.to] - greens[link.from] + (rng.below(7) - 3) * link.cycle
    Link { ..link, wanted_offset, offset: wanted_offset + link.offset - link.wanted_offset }
  })

  fit = Fit.of(Network.of(links), none)
  expect fit.misfits().is_empty() and fit.total_shift() == 0
}

test "a misfit is kept with the tolerance that it needs, and not with less" (seed: u64) {
  var rng = random.new(seed)
  links = Fit.of(Network.of(draw_links(edit rng)), none).links
  for at, each in links {
    needs = each.needs else continue
    for tolerance in [needs - 1, needs] {
      var widened = links.map(other => other.link)
      widened[at] = Link { ..each.link, tolerance }
      expect (Fit.of(Network.of(widened), none).links[at].needs is none) == (tolerance == needs)
    }
  }
}
