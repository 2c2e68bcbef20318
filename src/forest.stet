// A network whose links each carry part of a step, and which never keeps a cycle.
//
// Each link has a side of a coin, whose chance is that part, and will carry a whole step if the
// side comes up. Read backward, it has the opposite side. Sending more or less around a cycle
// changes no node's balance, so a link that closes one starts a gamble, which breaks it by landing
// a coin.

import ./coins { Coins, Side }

// `lifted` has the links of the latest connection, with their nodes, while a gamble may land some.
pub type Forest { nodes: List<Node> = [], lifted: List<(Size, Link)> = [] }

// `link` leads toward the root of the node's tree. `degree` also counts the links that lead here.
type Node { link: Link? = none, degree: Int = 0 }

type Link { parent: Size, side: Side }

pub fn Forest.new() -> Forest { Forest {} }

pub fn Forest.add_node(edit self) -> Size {
  @nodes.push(Node {})
  @nodes.size - 1
}

// Adds a node that has a link to `parent`, unless that link's coin has already landed.
pub fn Forest.add_leaf(edit self, parent: Size, side: Side, coins: Coins) -> Size {
  leaf = @add_node()
  if not coins.has_landed(side) { @attach(leaf, Link { parent, side }) }
  leaf
}

// Links two nodes by a spinning coin. If that closes a cycle, this returns its sides, and one of
// their coins has to land before the next call. Each node that already has several links must be
// balanced: the chances that lead out of it add up to a whole number.
pub fn Forest.connect(
  edit self,
  from: Size,
  to: Size,
  side: Side,
  edit coins: Coins,
) -> List<Side>? {
  claim coins.keeps_odds_of(old coins)

  for (node, link) in replace(edit @lifted, []) {
    if not coins.has_landed(link.side) { @attach(node, link) }
  }

  @make_root(from, edit coins)
  @lifted.push((from, Link { parent: to, side }))
  var end = to
  for link in @take_path(to, edit coins) {
    @lifted.push((end, link))
    end = link.parent
  }

  if end == from { @lifted.map(((_, link)) => link.side) } else { none }
}

fn Forest.make_root(edit self, root: Size, edit coins: Coins) {
  claim coins.keeps_odds_of(old coins)

  var node = root
  for link in @take_path(root, edit coins) {
    @attach(link.parent, Link { parent: node, side: link.side.opposite() })
    node = link.parent
  }
}

// Removes the links from a node to its root, and returns them in that order.
//
// A balanced node with just two links passes on all that it gets, so they're coupled into one. A
// path then only has forks, of which there are fewer than the tree has leaves.
fn Forest.take_path(edit self, start: Size, edit coins: Coins) -> List<Link> {
  claim coins.keeps_odds_of(old coins)

  var path = List<Link>(), node = start
  while @detach(node) is some(first) {
    var link = first
    while @nodes[link.parent].degree == 1 and @detach(link.parent) is some(next) {
      link = Link { parent: next.parent, side: coins.couple(link.side, next.side) }
    }

    path.push(link)
    node = link.parent
  }

  path
}

fn Forest.attach(edit self, node: Size, link: Link) {
  @nodes[node].link = link
  @nodes[node].degree += 1
  @nodes[link.parent].degree += 1
}

fn Forest.detach(edit self, node: Size) -> Link? {
  link = try @nodes[node].link.take()
  @nodes[node].degree -= 1
  @nodes[link.parent].degree -= 1
  link
}
