// A plain model of a fit, written from NOTES.md. It uses none of the server's code.
import ./lag_model { Window, allowed }

pub data Wish { from: Int, to: Int, wanted: Int, tolerance: Int, priority: Int, cycle: Int }
pub data Outcome { shift: Int = 0, needs: Int? = none }

// Takes the links that aren't dropped, in the order that they were entered.
pub fn fit(wishes: [Wish]) -> List<Outcome> {
  var outcomes = List.filled(wishes.size, Outcome {})
  var windows = List<Window>(), aims = List<(Int, Int)>()
  for at in List.filled_by(wishes.size, at => at).sorted_by(at => (-wishes[at].priority, at)) {
    Wish { from, to, wanted, tolerance, cycle, .. } = wishes[at]
    var aim = wanted
    if allowed(windows, from, to) is some((low, high)) {
      while (2 * (aim - cycle) - low - high).abs() < (2 * aim - low - high).abs() { aim -= cycle }
      while (2 * (aim + cycle) - low - high).abs() <= (2 * aim - low - high).abs() { aim += cycle }

      var least = 0
      while aim + least < low or aim - least > high { least += 1 }
      if least > tolerance {
        outcomes[at].needs = least
        continue
      }
    }

    windows.push(Window { from, to, low: aim - tolerance, high: aim + tolerance })
    aims.push((at, aim))
  }

  for (at, aim) in aims {
    Wish { from, to, .. } = wishes[at]
    (low, high) = allowed(windows, from, to) else panic("its own window joins them")
    lag = if aim < low { low } else if aim > high { high } else { aim }
    outcomes[at].shift = lag - aim
    windows.push(Window { from, to, low: lag, high: lag })
  }

  outcomes
}
