import random
import ./lag_model { Window }

test "ranges add up along a way, and a second way narrows them" {
  var leeway = Leeway(4)
  leeway.confine(0, 1, Range { low: 18, high: 22 })
  leeway.confine(2, 1, Range { low: -27, high: -23 })
  expect leeway.range(0, 2) == Range { low: 41, high: 49 }
  expect leeway.range(0, 3) is none

  leeway.confine(0, 2, Range { low: 37, high: 43 })
  expect leeway.range(2, 0) == Range { low: -43, high: -41 }
  expect leeway.range(0, 1) == Range { low: 18, high: 20 }

  expect leeway.settle(0, 1, 25) == 20
  expect leeway.range(1, 2) == Range { low: 23, high: 23 }
}

test "it allows what a plain model does, after any limits" (seed: u64) {
  var rng = random.new(seed)
  lights = 2 + rng.below(15)
  var leeway = Leeway(lights), windows = List<Window>()
  for _ in 0..50 {
    (from, to, goal) = (rng.below(lights), rng.below(lights), rng.below(200) - 100)
    allowed = lag_model.allowed(windows, from, to)
    expect leeway.range(from, to).map(range => (range.low, range.high)) == allowed

    nearest = if allowed is some((low, high)) { goal.clamp(low, high) } else { goal }
    if rng.below(8) == 0 {
      expect leeway.settle(from, to, goal) == nearest
      windows.push(Window { from, to, low: nearest, high: nearest })
    } else {
      (low, high) = (nearest - rng.below(30), nearest + rng.below(30))
      leeway.confine(from, to, Range { low, high })
      windows.push(Window { from, to, low, high })
    }
  }
}
