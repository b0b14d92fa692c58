import ./samples { links_of }

fn forest_of(rows: [(JunctionId, JunctionId, network.Offset, network.Priority)]) -> Forest {
  Forest.of(Network.of(links_of(90, rows)))
}

fn Forest.seconds(self, from: JunctionId, to: JunctionId) -> Int {
  @places[to].time - @places[from].time
}

test "offsets add up along a street, and count back against it" {
  forest = forest_of([(1, 2, 20, 0), (4, 3, 15, 0), (2, 3, 80, 0), (8, 9, 5, 0)])
  expect forest.seconds(1, 3) == 100 and forest.seconds(1, 4) == 85
  expect forest.places[1].root == forest.places[4].root
  expect forest.places[1].root != forest.places[8].root
}

test "the link that's passed over has the lowest priority, or else is the newest" {
  expect forest_of([(1, 2, 20, 1), (2, 3, 20, 5), (3, 1, 20, 5)]).followed.map(link => link.id)
    == [2, 3]
  expect forest_of([(1, 2, 20, 5), (2, 3, 20, 5), (3, 1, 20, 5)]).followed.map(link => link.id)
    == [1, 2]
}

test "a dropped link joins nothing" {
  var links = links_of(90, [(1, 2, 20, 0)])
  links[0].is_dropped = true
  forest = Forest.of(Network.of(links))
  expect forest.places[1].root != forest.places[2].root
}
