// A plain model of which lags some limits allow. It uses none of the server's code.

// `to` turns green from `low` to `high` seconds after `from`.
pub data Window { from: Int, to: Int, low: Int, high: Int }

// The least and the most time from one light to the other, or none if no windows join them.
pub fn allowed(windows: [Window], from: Int, to: Int) -> (Int, Int)? {
  (-(try longest(windows, to, from)), try longest(windows, from, to))
}

// Each window caps one end's time by the other's, until nothing changes.
fn longest(windows: [Window], start: Int, end: Int) -> Int? {
  var latest = Map<Int, Int>(), has_changed = true
  latest[start] = 0
  while has_changed {
    has_changed = false
    for Window { from, to, low, high } in windows {
      for (one, other, most) in [(from, to, high), (to, from, -low)] {
        time = (latest.get(one) else continue) + most
        if latest.get(other) is some(known) and known <= time { continue }
        latest[other] = time
        has_changed = true
      }
    }
  }

  latest.get(end)
}
