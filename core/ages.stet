// Decides which fragment to cut when the budget is full.
//
// Cutting the oldest of all would let one runaway chain wipe out the history of every request that
// is quietly waiting. So fragments that are far down a chain queue apart from the others, and the
// longer queue gives up its oldest.

// Whether a fragment is among the first few steps of its chain.
pub type Rank = near | far

// Each queue is a ring. The first nodes are the rings' heads, and fragment i has node heads + i.
type Node { older: u32, newer: u32 }
const heads: u32 = 2

// The most fragments whose nodes a u32 can number.
pub const max_capacity = (1 << 32) - 2

pub type Ages { nodes: List<Node>, sizes: [Size; 2] }

pub fn Ages.new(capacity: Size) -> Ages {
  var nodes: List<Node> = [Node { older: 0, newer: 0 }, Node { older: 1, newer: 1 }]
  nodes.reserve(capacity)
  Ages { nodes, sizes: [0, 0] }
}

// Makes a fragment the newest of its rank. It can't be in a queue already.
pub fn Ages.add(edit self, fragment: u32, rank: Rank) {
  index = heads + fragment
  head = u32(Int(rank))
  node = Node { older: @nodes[head].older, newer: head }
  @nodes.grow_to(Int(index) + 1, node)
  @nodes[index] = node
  @nodes[node.older].newer = index
  @nodes[head].older = index
  @sizes[Int(rank)] += 1
}

// Takes a fragment out of its queue. The rank is the one that it was added with.
pub fn Ages.remove(edit self, fragment: u32, rank: Rank) {
  node = @nodes[heads + fragment]
  @nodes[node.older].newer = node.newer
  @nodes[node.newer].older = node.older
  @sizes[Int(rank)] -= 1
}

// There has to be at least one fragment.
pub fn Ages.next_to_cut(self) -> u32 {
  rank: Rank = if @sizes[Int(Rank.near)] > @sizes[Int(Rank.far)] { :near } else { :far }
  @nodes[Int(rank)].newer - heads
}
