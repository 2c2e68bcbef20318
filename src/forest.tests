import big { Integer }

type Network { forest: Forest = Forest(), coins: Coins = Coins(Integer.from_int(10)) }

fn network_of(node_count: Int) -> Network {
  var network = Network {}
  for _ in 0..node_count { _ = network.forest.add_node() }
  network
}

// Links two nodes by some tenths of a step. Returns the rise and the fall of any gamble.
fn Network.connect(edit self, from: Size, to: Size, tenths: Int, is_won: Bool) -> Text {
  side = @coins.add(Integer.from_int(tenths))
  cycle = @forest.connect(from, to, side, edit @coins) else return ""
  gamble = @coins.gamble_on(cycle)
  @coins.settle(gamble, is_won)
  "+{gamble.rise} -{gamble.fall}"
}

test "only the link that closes a cycle starts a gamble, whichever way each points" (is_won: Bool) {
  var network = network_of(4)
  expect network.connect(0, 1, 3, is_won) == ""
  expect network.connect(3, 2, 7, is_won) == ""
  expect network.connect(2, 1, 7, is_won) == ""
  expect network.connect(3, 0, 3, is_won) == "+7 -3"
  expect network.coins.results() == [is_won, not is_won, not is_won, is_won]
  expect network.forest.nodes.all(node => node.link is none and node.degree == 0)
}

test "a link whose coin is still spinning stays, for a later cycle" (is_won: Bool) {
  var network = network_of(2)
  expect network.connect(0, 1, 2, false) == ""
  expect network.connect(1, 0, 6, false) == "+4 -2"
  expect network.connect(0, 1, 4, is_won) == "+6 -4"
  expect network.coins.results() == [false, is_won, is_won]
}

test "a long chain becomes one link, the first time that it's walked" {
  var network = network_of(1), end: Size = 0
  for _ in 0..1000 {
    side = network.coins.add(Integer.from_int(3))
    end = network.forest.add_leaf(end, side, network.coins)
  }

  expect network.forest.take_path(end, edit network.coins).map(link => link.parent) == [0]
}
