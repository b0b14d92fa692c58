// Limits on the lags between lights, and how much they still allow. A lag is how long after one
// light another turns green, not reduced to one cycle. Lights are numbered from 0.
//
// This keeps one set of times that meets every limit, so each limit has a slack of 0 or more. A lag
// can grow by the least total slack on any way between its lights, which Dijkstra's algorithm
// finds. A table of all pairs would be simpler, but a ring road's takes too long to keep up to
// date.

import graph { Search, Step, UnionFind }

// Both ends are included.
pub data Range { low: Int, high: Int } where low <= high

// The light `to` turns green at most `most` seconds after the one whose limit this is.
data Limit { to: Size, most: Int }

pub type Leeway { times: List<Int>, limits: List<List<Limit>>, groups: UnionFind, search: Search }

pub fn Leeway.new(lights: Size) -> Leeway {
  Leeway {
    times: List.filled(lights, 0),
    limits: List.filled_by(lights, _ => List<Limit>()),
    groups: UnionFind.new(),
    search: Search.new(lights),
  }
}

// The lags that the limits allow, or none if no limits join the two lights.
pub fn Leeway.range(edit self, from: Size, to: Size) -> Range? {
  if @groups.find(from) != @groups.find(to) { return none }

  later = @room(from, to, Int.max_value(), (_, _) => {})
  earlier = @room(to, from, Int.max_value(), (_, _) => {})
  Range { low: @lag(from, to) - earlier, high: @lag(from, to) + later }
}

// Keeps the lag in this range from now on. The limits so far have to allow some of it.
pub fn Leeway.confine(edit self, from: Size, to: Size, range: Range) {
  @move_toward(from, to, @lag(from, to).clamp(range.low, range.high))
  if not (range.low <= @lag(from, to) <= range.high) { panic("the limits allow some of the range") }

  @add_limit(from, Limit { to, most: range.high })
  @add_limit(to, Limit { to: from, most: -range.low })
  _ = @groups.union(from, to)
}

// Fixes the lag as near to `goal` as the limits allow, and returns it.
pub fn Leeway.settle(edit self, from: Size, to: Size, goal: Int) -> Int {
  @move_toward(from, to, goal)
  lag = @lag(from, to)
  @confine(from, to, Range { low: lag, high: lag })
  lag
}

fn Leeway.lag(self, from: Size, to: Size) -> Int { @times[to] - @times[from] }

// Only the tightest limit between two lights is kept, so that searches have fewer to look at.
fn Leeway.add_limit(edit self, from: Size, new: Limit) {
  if edit @limits[from].first_where(limit => limit.to == new.to) is some(limit) {
    limit.most = min(limit.most, new.most)
  } else {
    @limits[from].push(new)
  }
}

fn Leeway.move_toward(edit self, from: Size, to: Size, goal: Int) {
  lag = @lag(from, to)
  if lag < goal { @stretch(from, to, goal - lag) }
  if lag > goal { @stretch(to, from, lag - goal) }
}

// Makes `from` earlier by up to `seconds`, while `to` stays. Another light has to follow once the
// slack on the way to it is used up.
fn Leeway.stretch(edit self, from: Size, to: Size, seconds: Int) {
  var followers = List<(Size, Int)>()
  room = @room(from, to, seconds, (light, slack) => followers.push((light, slack)))
  for (light, slack) in followers { @times[light] -= room - slack }
}

// How much the lag could grow, up to `enough`. It visits each light that has less slack than that
// on the way from `from`, and none that has more.
fn Leeway.room(edit self, from: Size, to: Size, enough: Int, visit: fn(Size, Int)) -> Int {
  // allow(slow-guard): The list has one item.
  @search.start([Step { to: from, cost: 0 }])
  while @search.next() is some((light, slack)) and slack < enough {
    if light == to { return slack }
    visit(light, slack)
    for limit in @limits[light] {
      _ = @search.relax(Step { to: limit.to, cost: u32(limit.most - @lag(light, limit.to)) })
    }
  }

  enough
}
