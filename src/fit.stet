// Shifts offsets within their tolerances, so that loops agree. NOTES.md gives the three steps, and
// fit_routes.stet has the routes.
import ./leeway { Leeway, Range }
import ./network { Cycle, JunctionId, Link, Network }

// What a fit does with one link. A misfit `needs` a wider tolerance than it has, and isn't shifted.
pub data Fitted { link: Link, shift: Int = 0, needs: Int? = none }
  where shift.abs() <= link.tolerance,
    if needs is some(least) { least > link.tolerance and shift == 0 } else { true }

pub fn Fitted.offset(self) -> Int { @link.wanted_offset + @shift }

// It has the links that aren't dropped, in the order that they were entered.
pub data Fit { links: List<Fitted> }

pub fn Fit.misfits(self) -> List<Link> {
  @links.filter(each => each.needs is not none).map(each => each.link)
}

pub fn Fit.total_shift(self) -> Int { @links.sum(each => each.shift.abs()) }

// With a `cycle`, it's as if every street had that one.
pub fn Fit.of(network: Network, cycle: Cycle?) -> Fit {
  claim result.links.map(each => each.link) == network.links.filter(link => not link.is_dropped)

  var fitter = Fitter(network.cycles.keys())
  for link in network.ranked() {
    if fitter.allowed_range(link) is some(range) {
      // Step 2: it closes a loop of kept links, so it's only kept if it can agree with them.
      fitter.close_loop(link, range, cycle else link.cycle)
    } else {
      // Step 1: no kept links join its junctions yet.
      fitter.keep(link, link.wanted_offset)
    }
  }

  // Step 3: each kept link is shifted as little as it can be.
  fitter.shift_kept_links()

  // `link` is given again so that the claim needs no proof about what the fitter holds.
  live = network.links.filter(link => not link.is_dropped)
  Fit { links: live.map(link => Fitted { ..fitter.fitted[link.id], link }) }
}

// A link that isn't a misfit. Its `aim` is its wanted offset, plus or minus whole cycles.
data Kept { link: Link, aim: Int }

// A fit that's being worked out.
type Fitter {
  lights: Map<JunctionId, Size>,  // each junction's number in `leeway`
  leeway: Leeway,
  kept: List<Kept> = [],             // in order of priority
  fitted: Map<Int, Fitted> = Map(),  // by the link's id
}

fn Fitter.new(junctions: [JunctionId]) -> Fitter {
  Fitter { lights: numbered(junctions), leeway: Leeway(junctions.size) }
}

// The times that the kept links allow along this one, or none if they don't join its junctions.
fn Fitter.allowed_range(edit self, link: Link) -> Range? {
  @leeway.range(@lights[link.from], @lights[link.to])
}

fn Fitter.keep(edit self, link: Link, aim: Int) {
  tolerated = Range { low: aim - link.tolerance, high: aim + link.tolerance }
  @leeway.confine(@lights[link.from], @lights[link.to], tolerated)
  @kept.push(Kept { link, aim })
}

fn Fitter.close_loop(edit self, link: Link, allowed: Range, cycle: Cycle) {
  aim = aim_for(allowed, link.wanted_offset, cycle)
  needs = distance(allowed, aim)
  if needs <= link.tolerance { @keep(link, aim) } else { @fitted[link.id] = Fitted { link, needs } }
}

fn Fitter.shift_kept_links(edit self) {
  for Kept { link, aim } in @kept {
    lag = @leeway.settle(@lights[link.from], @lights[link.to], aim)
    @fitted[link.id] = Fitted { link, shift: lag - aim }
  }
}

fn numbered(junctions: [JunctionId]) -> Map<JunctionId, Size> {
  var numbers = Map<JunctionId, Size>()
  for number, junction in junctions { numbers[junction] = number }
  numbers
}

// The wanted offset, plus or minus the whole cycles that bring it nearest the middle of the range.
fn aim_for(range: Range, wanted: Int, cycle: Cycle) -> Int {
  claim (result - wanted).floor_mod(cycle) == 0

  // It's within half a cycle of the middle, and the later of two that tie.
  claim -cycle < 2 * result - (range.low + range.high) <= cycle

  // So a link is never a misfit if other whole cycles would have let it be kept.
  claim every other: Int {
    if (other - wanted).floor_mod(cycle) == 0 { gap(range, result) <= gap(range, other) }
  }

  cycles = (range.low + range.high - 2 * wanted + cycle).floor_div(2 * cycle)
  wanted + cycles * cycle
}

spec fn gap(range: Range, lag: Int) -> Int { max(0, max(range.low - lag, lag - range.high)) }

fn distance(range: Range, lag: Int) -> Int {
  claim result == gap(range, lag)

  (lag - lag.clamp(range.low, range.high)).abs()
}
