// Shifts offsets within their tolerances, so that loops agree. NOTES.md gives the three steps.
import ./leeway { Leeway, Range }
import ./network { Cycle, JunctionId, Link, Network }

// What a fit does with one link. A misfit `needs` a wider tolerance than it has, and isn't shifted.
pub data Fitted { link: Link, shift: Int = 0, needs: Int? = none }
  where shift.abs() <= link.tolerance,
    if needs is some(least) { least > link.tolerance and shift == 0 } else { true }

pub fn Fitted.offset(self) -> Int { @link.wanted_offset + @shift }

// It has the links that aren't dropped, in the order that they were entered.
pub data Fit { links: List<Fitted> }

pub fn Fit.misfits(self) -> List<Link> {
  @links.filter(each => each.needs is not none).map(each => each.link)
}

pub fn Fit.total_shift(self) -> Int { @links.sum(each => each.shift.abs()) }

// With a `cycle`, it's as if every street had that one.
pub fn Fit.of(network: Network, cycle: Cycle?) -> Fit {
  claim result.links.map(each => each.link) == network.links.filter(link => not link.is_dropped)

  lights = numbered(network.cycles.keys())
  var leeway = Leeway(lights.size), kept = List<(Link, Int)>(), outcomes = Map<Int, (Int, Int?)>()
  for link in network.ranked() {
    (from, to) = (lights[link.from], lights[link.to])
    var aim: Int = link.wanted_offset
    if leeway.range(from, to) is some(range) {
      aim = aim_for(range, link.wanted_offset, cycle else link.cycle)
      needs = distance(range, aim)
      if needs > link.tolerance {
        outcomes[link.id] = (0, needs)
        continue
      }
    }

    leeway.confine(from, to, Range { low: aim - link.tolerance, high: aim + link.tolerance })
    kept.push((link, aim))
  }

  for (link, aim) in kept {
    lag = leeway.settle(lights[link.from], lights[link.to], aim)
    outcomes[link.id] = (lag - aim, none)
  }

  links = network.links.filter(link => not link.is_dropped).map(link => {
    (shift, needs) = outcomes[link.id]
    Fitted { link, shift, needs }
  })

  Fit { links }
}

fn numbered(junctions: [JunctionId]) -> Map<JunctionId, Size> {
  var numbers = Map<JunctionId, Size>()
  for number, junction in junctions { numbers[junction] = number }
  numbers
}

// The wanted offset, plus or minus the whole cycles that bring it nearest the middle of the range.
fn aim_for(range: Range, wanted: Int, cycle: Cycle) -> Int {
  claim (result - wanted).floor_mod(cycle) == 0

  // It's within half a cycle of the middle, and the later of two that tie.
  claim -cycle < 2 * result - (range.low + range.high) <= cycle

  // So a link is never a misfit if other whole cycles would have let it be kept.
  claim every other: Int {
    if (other - wanted).floor_mod(cycle) == 0 { gap(range, result) <= gap(range, other) }
  }

  cycles = (range.low + range.high - 2 * wanted + cycle).floor_div(2 * cycle)
  wanted + cycles * cycle
}

spec fn gap(range: Range, lag: Int) -> Int { max(0, max(range.low - lag, lag - range.high)) }

fn distance(range: Range, lag: Int) -> Int {
  claim result == gap(range, lag)

  (lag - lag.clamp(range.low, range.high)).abs()
}
