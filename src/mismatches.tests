import ./network { Network, Offset, Priority }
import ./samples { links_of }

fn ids_to_drop(links: [Link]) -> List<Int> {
  links_to_drop(Waves.of(Network.of(links))).map(link => link.id)
}

fn at_90(rows: [(JunctionId, JunctionId, Offset, Priority)]) -> List<Int> {
  ids_to_drop(links_of(90, rows))
}

test "a loop agrees at any whole number of cycles" {
  expect at_90([(1, 2, 30, 0), (2, 3, 30, 0), (3, 1, each(-150, -60, 30, 120), 0)]) == []
  expect at_90([(1, 2, 30, 0), (2, 3, 30, 0), (1, 3, 60, 0)]) == []
}

test "one second is a mismatch, and the lowest priority gives way" {
  expect at_90([(1, 2, 30, 5), (2, 3, 30, 1), (3, 1, each(29, 31), 5)]) == [2]
}

test "the two directions of a street are a loop" {
  expect at_90([(1, 2, 45, 0), (2, 1, 45, 0)]) == []
  expect at_90([(1, 2, 20, 0), (2, 1, 20, 0)]) == [2]
}

test "a weaker link outside the loop stays" {
  expect at_90([(4, 1, 10, 0), (1, 2, 30, 5), (2, 3, 30, 4), (3, 1, 10, 5)]) == [3]
}

// ## A plain model
// It tries every way to time four lights, and knows nothing of loops or trees.

type Corner = Int where 0 <= it <= 3
type Seconds = Int where -4 <= it <= 4
type Rank = Int where 0 <= it <= 2
type ShortCycle = Int where 1 <= it <= 4
data Wish { from: Corner, to: Corner, offset: Seconds, priority: Rank, is_dropped: Bool }

fn can_all_be_met(links: [Link], cycle: ShortCycle) -> Bool {
  for code in 0..cycle.pow(3) {
    greens = [0, code % cycle, code / cycle % cycle, code / cycle / cycle]
    if links.all(link => (greens[link.from] + link.offset - greens[link.to]) % cycle == 0) {
      return true
    }
  }

  false
}

test "a link is kept if it can be met along with those that outrank it" (
  wishes: List<Wish>,
  cycle: ShortCycle,
) {
  var links = links_of(cycle, wishes.map(wish => (wish.from, wish.to, wish.offset, wish.priority)))
  for at, wish in wishes { links[at].is_dropped = wish.is_dropped }

  var kept = List<Link>(), refused = List<Int>()
  for priority in [2, 1, 0] {
    for link in links {
      if link.is_dropped or link.priority != priority { continue }
      if can_all_be_met(kept + [link], cycle) { kept.push(link) } else { refused.push(link.id) }
    }
  }

  expect ids_to_drop(links) == refused.sorted()
}
