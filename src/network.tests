import ./samples { links_of }

test "districts that don't meet may have different cycles" {
  network = Network.of(links_of(90, [(7, 2, 10, 0)]) + links_of(60, [(3, 4, 10, 0)]))
  expect network.cycles.keys() == [7, 2, 3, 4]
  expect network.cycles.values() == [90, 90, 60, 60]
}

test "a junction can't be given two cycles, even by a dropped link" {
  var links = links_of(90, [(1, 2, 10, 0)]) + links_of(60, [(3, 2, 10, 0)])
  links[1].is_dropped = each(false, true)
  expect Network.of(links) fails CycleClash { junction: 2, first: 90, second: 60 }
}
