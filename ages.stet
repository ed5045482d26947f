// Decides which fragment to cut when the budget is full.
//
// Cutting the oldest of all would let one runaway line of steps wipe out the history of every
// request that is quietly waiting. So fragments that are far from their request's start queue apart
// from the others, and give up their oldest unless they have less than 1% of the budget left.

// Whether a fragment is among the first few steps of its line.
pub type Rank = near | far

// A cut is made only when the budget is full, so the near and far fragments add up to the budget.
// Near ones then fill more than 99% of it just if there are more than 99 of them for each far one.
const max_near_per_far = 99

// Each queue is a ring. The first nodes are the rings' heads, and fragment i has node heads + i.
type Node { older: u32, newer: u32 }
const heads: u32 = 2

// The most fragments whose nodes a u32 can number.
pub const max_capacity = (1 << 32) - 2

// A newer fragment has a greater serial number. The rings' heads count as 0.
pub data Queued { rank: Rank, serial: Int }

pub type Ages {
  nodes: List<Node>,
  sizes: [Size; 2],
  // What's in the queues, by the fragment's place in the arena.
  pub readonly queued: ProofOnly<List<Queued?>>,
}
  claim @nodes.size == heads + @queued.size
  claim @sizes[0] == count(@queued, :near) and @sizes[1] == count(@queued, :far)
  claim every entry in @queued {
    if entry is some(queued) { queued.serial > 0 }
  }
  claim every at in 0..@nodes.size { is_linked(@nodes, @queued, at) }
  claim every at in 0..@nodes.size {
    every other in 0..@nodes.size { is_not_skipped(@nodes, @queued, at, other) }
  }

// How many fragments have this rank.
pub spec fn count(queued: [Queued?], rank: Rank) -> Int {
  queued.count(entry => entry is some(found) and found.rank == rank)
}

spec fn of_node(queued: [Queued?], at: Int) -> Queued? {
  if at == 0 { return Queued { rank: :near, serial: 0 } }
  if at == 1 { return Queued { rank: :far, serial: 0 } }
  if heads <= at < heads + queued.size { queued[at - heads] } else { none }
}

// A node's neighbors are in its ring and link back to it, and the newer one really is newer.
spec fn is_linked(nodes: [Node], queued: [Queued?], at: Int) -> Bool {
  require 0 <= at < nodes.size

  own = of_node(queued, at) else return true
  Node { older, newer } = nodes[at]
  older < nodes.size
    and newer < nodes.size
    and nodes[older].newer == at
    and nodes[newer].older == at
    and of_node(queued, older) is some(before)
    and before.rank == own.rank
    and of_node(queued, newer) is some(after)
    and after.rank == own.rank
    and (newer < heads or after.serial > own.serial)
}

// If `other` is a newer node of the same ring, the link from `at` doesn't lead past it.
spec fn is_not_skipped(nodes: [Node], queued: [Queued?], at: Int, other: Int) -> Bool {
  require 0 <= at < nodes.size

  own = of_node(queued, at) else return true
  later = of_node(queued, other) else return true
  newer = nodes[at].newer
  later.rank != own.rank
    or later.serial <= own.serial
    or other == newer
    or (newer >= heads and of_node(queued, newer) is some(after) and after.serial < later.serial)
}

internal fn Ages.new(capacity: Size) -> Ages {
  claim result.queued.is_empty()

  var nodes: List<Node> = [Node { older: 0, newer: 0 }, Node { older: 1, newer: 1 }]
  nodes.reserve(capacity)
  Ages { nodes, sizes: [0, 0], queued: proof_only([]) }
}

// Makes a fragment the newest of its rank.
internal fn Ages.add(edit self, fragment: u32, rank: Rank, serial: ProofOnly<Int>) {
  spec entry = some(Queued { rank, serial })
  spec was = old @queued
  spec now = if fragment < was.size { was.with_item_at(fragment, entry) } else { was + [entry] }

  proved require fragment == @queued.size or (fragment < @queued.size and @queued[fragment] is none)
  proved require serial > 0,
    every other in @queued {
      if other is some(older) { older.serial < serial }
    }

  claim @queued == now

  index = heads + fragment
  head = u32(Int(rank))
  node = Node { older: @nodes[head].older, newer: head }
  @nodes.grow_to(Int(index) + 1, node)
  @nodes[index] = node
  @nodes[node.older].newer = index
  @nodes[head].older = index
  @sizes[Int(rank)] += 1
  @queued = proof_only(now)
}

// Takes a fragment out of its queue.
internal fn Ages.remove(edit self, fragment: u32, rank: Rank) {
  proved require fragment < @queued.size and @queued[fragment] is some(entry) and entry.rank == rank
  claim @queued == (old @queued).with_item_at(fragment, none)

  node = @nodes[heads + fragment]
  @nodes[node.older].newer = node.newer
  @nodes[node.newer].older = node.older
  @sizes[Int(rank)] -= 1
  @queued = proof_only(@queued.with_item_at(fragment, none))
}

internal fn Ages.next_to_cut(self) -> u32 {
  proved require count(@queued, :near) + count(@queued, :far) > 0

  // It's a near fragment just if those are more than 99% of all, which is 99 for each far one.
  claim result < @queued.size
    and @queued[result] is some(chosen)
    and (chosen.rank == :near) == (count(@queued, :near) > 99 * count(@queued, :far))

  // It's the oldest of its rank.
  claim every entry in @queued {
    if entry is some(other) and @queued[result] is some(chosen) and other.rank == chosen.rank {
      chosen.serial <= other.serial
    }
  }

  (near, far) = (@sizes[Int(Rank.near)], @sizes[Int(Rank.far)])
  rank: Rank = if near > max_near_per_far * far { :near } else { :far }
  @nodes[Int(rank)].newer - heads
}
