// The history of all tasks, as a graph of reference-counted fragments in one arena. A fragment is
// one step of history, and links only to older ones, so there are no cycles.
//
// When the arena is full, a fragment is cut out even though others still link to it. Those links
// are left as they are. They no longer find anything, and they carry what the mark has to say, so a
// cut needs no memory and no search, and can't go unmarked.
//
// The functions here and in ages, frames and stitch are `internal`. If one with a `proved require`
// were `pub`, each user's release would have to prove the whole package again.

part spec/cuts, spec/journal, spec/references

import ./backtrace { Stack, Via }
import ./ages { Ages, Queued, Rank }
import ./frames { Frames }
import ./spec/chains { is_nested, reached }
import ./spec/truth { Event, Kind, Line, TrueRetry, WholeStack }

pub type Capacity = Int where 1 <= it <= ages.max_capacity

// Names one fragment for good. Serial numbers are never reused, so once the fragment has gone, its
// id finds nothing, even if another has taken its slot.
pub type Id { index: u32, pub readonly serial: Int }
  claim @serial >= 0

pub Id is Equal

const vacant_serial = -1
const no_fragment = Id { index: 0, serial: 0 }

// A line's steps, and how many of them are retries of any chain, and joins.
pub data Length { steps: Int = 0, retries: Int = 0, joins: Int = 0 }

// Points to the newest step in a line of history.
pub type Link {
  pub readonly id: Id,
  pub readonly request: Int,
  // All that the line has done since its request started, whether or not that's still stored.
  pub readonly length: Length,
  // How far the step is from its request's start, which decides whether it's near. That's the
  // line's steps, leaving out every attempt between the first and the present one.
  distance: Int,
}

// The history of a request that has only just started.
internal fn Link.start(request: Int) -> Link {
  Link { id: no_fragment, request, length: Length {}, distance: 0 }
}

pub const max_base = 1_000_000_000

// The count that a chain began from, which is 0 unless it was set. It adds to the numbers of the
// chain's retries, but stands for no steps, so a fold doesn't count it.
pub type Base = u32 where it <= max_base

// `first_attempt` is where the first attempt ended, which is the parent that folding will give this
// retry. Until then it isn't counted as a reference, since the parent leads to it.
pub type Retry<Frame: Plain> {
  // It's none for a retry of the unnamed chain.
  pub readonly operation: Frame?,
  // How many operations were open.
  pub readonly level: ProofOnly<Int>,
  pub readonly via: Via,
  pub readonly base: Base,
  pub readonly number: Int,
  first_attempt: Link,
}

// A chain's first retry has place 1, whatever count the chain began from.
internal fn Retry.place(self) -> Int { @number - @base }

// One chain of retries, as far as it has led to a task. It's kept in the task, so that the count
// and the first attempt are known even if every fragment is cut. Neither link is counted as a
// reference.
pub data Chain {
  base: Base = 0,
  count: Int = 0,
  latest: Id = no_fragment,
  first_attempt: Link? = none,
}

// A join links to the history of the branch that arrived, and captures that branch's stack.
pub type Cause<Frame: Plain> = scheduled(Via) | retried(Retry<Frame>) | joined(Link)

// The link to a step after this one, which doesn't have an id yet.
fn Link.next<Frame: Plain>(self, cause: Cause<Frame>) -> Link {
  before = if cause is :retried(retry) { retry.first_attempt } else { self }
  length = Length {
    steps: @length.steps + 1,
    retries: @length.retries + Int(cause is :retried(_)),
    joins: @length.joins + Int(cause is :joined(_)),
  }

  Link { id: no_fragment, request: @request, length, distance: before.distance + 1 }
}

pub type Fragment<Frame: Plain> {
  serial: Int,
  references: Int,
  rank: Rank,
  pub readonly cause: Cause<Frame>,
  pub readonly parent: Link,
  // The size of the whole stack, of which only the innermost frames were captured.
  stack_size: Size,
}

pub type History<Frame: Plain> {
  pub readonly capacity: Capacity,
  // A step is near if its distance is at most this.
  near_distance: Size,
  fragments: List<Fragment<Frame>>,
  frames: Frames<Frame>,
  ages: Ages,
  vacant: List<u32>,
  // The branches that a release has yet to visit. It's a field so that its buffer is reused.
  unreleased: List<Id>,
  pub readonly next_serial: Int,
  // The next serial number when the budget was last found full. No step from there on has been cut.
  pub readonly last_full: ProofOnly<Int>,
  pub readonly journal: ProofOnly<Journal<Frame>>,
}
  claim @fragments.size <= @capacity and @frames.stacks.size == @capacity
  claim 0 < @last_full <= @next_serial
  claim every index, fragment in @fragments {
    if fragment.is_stored() {
      0 < fragment.serial < @next_serial
        and fragment.stack_size == @frames.stacks[index].frames.size
    }
  }
  // Each vacant slot is offered for reuse once.
  claim every index in @vacant {
    index < @fragments.size and not @fragments[index].is_stored()
  }
  claim every i in 0..@vacant.size {
    every j in 0..i { @vacant[i] != @vacant[j] }
  }
  claim @fragments.size - @vacant.size == @count(:near) + @count(:far)
  claim @unreleased.size <= @vacant.size
  // The queues have just the stored fragments.
  claim @ages.queued.size == @fragments.size
  claim every index, fragment in @fragments {
    @ages.queued[index]
      == if fragment.is_stored() {
        Queued { rank: fragment.rank, serial: fragment.serial }
      } else {
        none
      }
  }
  claim @count(:near) == ages.count(@ages.queued, :near)
    and @count(:far) == ages.count(@ages.queued, :far)
  // A fragment counts every link to it, and is stored only while there's a reference.
  claim every id: Id {
    if @is_counted(id) { @held(id) >= 0 }
  }
  claim every fragment in @fragments {
    if fragment.is_stored() {
      fragment.references > 0
        and fragment.parent.id.serial < fragment.serial
        and if fragment.cause is :joined(branch) { branch.id.serial < fragment.serial }
    }
  }
  // Each stored fragment is true to what happened.
  claim @journal.lines.size == @next_serial
  claim every index, fragment in @fragments {
    if fragment.is_stored() {
      @journal.has(fragment, @frames.stacks[index]) and @journal.indexes[fragment.serial] == index
    }
  }
  claim every method { @max_frames() == (old self).max_frames() }

pub spec fn History.max_frames(self) -> Int { @frames.max_frames }

// Reserves all the memory that it will ever need.
internal fn History.new(
  capacity: Capacity,
  max_frames: Size,
  near_distance: Size,
) -> History<Frame> {
  claim result.capacity == capacity and result.size() == 0 and result.is_settled()
  claim result.max_frames() == max_frames and result.last_full == result.next_serial == 1
  claim every id: Id { result.held(id) == 0 }

  var history = History<Frame> {
    capacity,
    near_distance,
    fragments: [],
    frames: Frames.new(capacity, max_frames),
    ages: Ages.new(capacity),
    vacant: [],
    unreleased: [],
    next_serial: 1,
    last_full: proof_only(1),
    journal: proof_only(Journal.new()),
  }

  history.fragments.reserve(capacity)
  history.vacant.reserve(capacity)
  history.unreleased.reserve(capacity)
  history
}

// How many fragments are stored.
internal fn History.size(self) -> Size { @fragments.size - @vacant.size }

internal fn History.get(self, id: Id) -> read Fragment<Frame>? {
  if @fragments.get(id.index)?.serial == id.serial { @fragments[id.index] } else { none }
}

// The frames that a stored fragment captured.
internal fn History.stack(self, id: Id) -> Stack<Frame> {
  proved require @get(id) is not none
  claim truth.shows_stack(result, @journal.stack(id), @max_frames())

  @frames.stack(id.index, @fragments[id.index].stack_size)
}

// Adds a step after `parent`. The caller owns one reference to it, and has to release that.
internal fn History.add(edit self, parent: Link, cause: Cause<Frame>, stack: [Frame]) -> Link {
  proved require @is_settled()
  proved require @journal.allows(parent, cause) and @is_held(parent.id)
  proved require if cause is :joined(branch) { @is_held(branch.id) }
  claim @is_settled() and @has_traded(old self, gained: result.id, lost: none)
  claim result.id.serial == old @next_serial and @next_serial == old @next_serial + 1
  claim @last_full == if (old self).size() == @capacity { old @next_serial } else { old @last_full }
  claim identical(@journal, (old @journal).with_step(parent, cause, stack, result.id.index))
    and @journal.is_true(result)
  claim @get(result.id) is some(added)
    and identical(added.parent, parent)
    and identical(added.cause, cause)

  // This may cut the parent itself, so it comes before any reference is counted.
  if @size() == @capacity { @cut() }

  serial = @next_serial
  @retain(parent.id)
  if cause is :joined(branch) { @retain(branch.id) }

  link = parent.next(cause)
  rank: Rank = if link.distance <= @near_distance { :near } else { :far }
  fragment = Fragment { serial, references: 1, rank, cause, parent, stack_size: stack.size }
  index = @store(fragment, stack)
  Link { ..link, id: Id { index, serial } }
}

// Adds the chain's next retry, as `add` does, and folds the one before it. So a chain of any length
// keeps three attempts: the first, the one that has just failed, and the new one.
internal fn History.add_retry(
  edit self,
  parent: Link,
  operation: Frame?,
  level: ProofOnly<Int>,
  via: Via,
  stack: [Frame],
  edit chain: Chain,
) -> Link {
  proved require @is_settled()
  proved require @journal.allows_task(parent, level, chain) and @is_held(parent.id)
  claim @is_settled() and @has_traded(old self, gained: result.id, lost: none)
  claim result.id.serial == old @next_serial and @next_serial == old @next_serial + 1
  claim @last_full == old @last_full
    or ((old self).size() == @capacity and @last_full == old @next_serial)
  claim @journal.keeps(old @journal)
  claim identical(
    @journal.line(result),
    (old @journal).line_after(
      parent,
      :retried(TrueRetry { operation, level, via, base: chain.base, number: chain.count }),
      stack,
    ),
  )
  claim @journal.allows_task(result, level, chain)
  claim chain.count == old chain.count + 1 and chain.base == old chain.base
  claim @get(result.id) is some(added)
    and added.cause is :retried(made)
    and made.number == chain.count

  @fold(chain.latest)
  retry = Retry {
    operation,
    level,
    via,
    base: chain.base,
    number: chain.count + 1,
    first_attempt: chain.first_attempt else parent,
  }

  link = @add(parent, :retried(retry), stack)
  chain = Chain {
    ..chain,
    count: retry.number,
    latest: link.id,
    first_attempt: retry.first_attempt,
  }

  link
}

// Links a retry straight to the end of the first attempt, unless it has been cut. Other tasks may
// share the retry, but they share its past too, so the fold is just as true for them.
fn History.fold(edit self, id: Id) {
  proved require @is_settled()
  claim @is_settled()
    and @has_traded(old self, gained: none, lost: none)
    and @has_same_steps(old self)
  claim @size() <= (old self).size()

  fragment = @get(id) else return
  :retried(retry) = fragment.cause else panic("only a retry is folded")
  proof if retry.first_attempt.id.serial >= @last_full {
    first_attempt_is_stored(self, id, retry.level, retry.first_attempt)
  }

  @retain(retry.first_attempt.id)
  spec retained = self
  skipped = replace(edit @fragments[id.index].parent, retry.first_attempt)

  // The retry's link takes over that reference, and gives up the one to its old parent.
  prove every each: Id {
    @fragments[id.index].links_to(each) + Int(each == skipped.id)
      == retained.fragments[id.index].links_to(each) + Int(each == retry.first_attempt.id)
  }

  prove @has_traded(old self, gained: skipped.id, lost: none)

  @release(skipped.id)
}

// Makes room for one fragment, whatever still links to the one that goes.
fn History.cut(edit self) {
  proved require @size() == @capacity
  claim @is_settled() and @size() < @capacity and @has_traded(old self, gained: none, lost: none)
  claim @last_full == @next_serial
    and @next_serial == old @next_serial
    and identical(@journal, old @journal)

  // While near steps fill at most 99% of the budget, a task that has no others loses nothing.
  claim every id: Id {
    if 100 * (old self).count(:near) <= 99 * @capacity
        and (old self).held(id) > 0
        and (old self).has_only_near_steps(id) {
      @is_intact(old self, id)
    }
  } by {
    near_steps_are_intact(old self, self, id)
  }

  @last_full = proof_only(@next_serial)
  @release(@discard(@next_to_cut()))
}

fn History.next_to_cut(self) -> u32 {
  proved require @size() == @capacity
  claim result < @fragments.size and @fragments[result].is_stored()

  // It's near its request's start just if such fragments fill more than 99% of the budget.
  claim (@fragments[result].rank == :near) == (100 * @count(:near) > 99 * @capacity)

  // It's the oldest of its rank.
  claim every other in @fragments {
    if other.is_stored() and other.rank == @fragments[result].rank {
      @fragments[result].serial <= other.serial
    }
  }

  @ages.next_to_cut()
}

fn History.store(edit self, fragment: Fragment<Frame>, stack: [Frame]) -> u32 {
  proved require @fragments.size < @capacity or @vacant.size > 0
  proved require @is_settled()
  proved require fragment.serial == @next_serial and fragment.stack_size == stack.size
  proved require fragment.references == 1 and @journal.allows(fragment.parent, fragment.cause)
  proved require every id: Id {
    if @is_counted(id) { @held(id) >= fragment.links_to(id) }
  }

  claim @is_settled() and result < @fragments.size and identical(@fragments[result], fragment)
  claim @next_serial == old @next_serial + 1 and @last_full == old @last_full
  claim identical(
    @journal,
    (old @journal).with_step(fragment.parent, fragment.cause, stack, result),
  )
  claim every id: Id {
    if @is_counted(id) {
      (old self).is_counted(id)
        and @held(id)
          == (old self).held(id)
            + Int(id.index == result and id.serial == fragment.serial)
            - fragment.links_to(id)
    }
  }

  @next_serial += 1
  index = @vacant.pop() else u32(@fragments.size)
  @journal = proof_only(@journal.with_step(fragment.parent, fragment.cause, stack, index))
  if index < @fragments.size { @fragments[index] = fragment } else { @fragments.push(fragment) }
  @ages.add(index, fragment.rank, proof_only(fragment.serial))
  @frames.capture(index, stack)
  index
}

// Counts one more reference, unless the fragment has been cut.
internal fn History.retain(edit self, id: Id) {
  proved require not @is_counted(id) or @get(id) is not none
  claim @has_traded(old self, gained: id, lost: none) and @has_same_steps(old self)

  if @get(id) is not none { @fragments[id.index].references += 1 }
}

// Gives up one reference, and frees every fragment that nothing leads to any more.
internal fn History.release(edit self, id: Id) {
  proved require @is_held(id)
  claim @fragments.size == old @fragments.size and @vacant.size >= old @vacant.size
  claim @capacity == old @capacity and @is_settled()
  claim @has_traded(old self, gained: none, lost: id) and @has_same_steps(old self)
  claim @has_freed_only_unused(old self, gained: none, lost: id)

  @release_line(id)
  while @unreleased.pop() is some(branch) {
    invariant @has_traded(old self, gained: none, lost: id) and @has_same_steps(old self)
    invariant @has_freed_only_unused(old self, gained: none, lost: id)

    @release_line(branch)
  }
}

fn History.release_line(edit self, id: Id) {
  proved require @is_held(id)
  claim @has_traded(old self, gained: none, lost: id) and @has_same_steps(old self)
  claim @fragments.size == old @fragments.size and @vacant.size >= old @vacant.size
  claim @capacity == old @capacity
  claim @has_freed_only_unused(old self, gained: none, lost: id)

  var next = id
  while @get(next) is not none {
    invariant @has_traded(old self, gained: next, lost: id) and @has_same_steps(old self)
    invariant @has_freed_only_unused(old self, gained: next, lost: id)

    edit fragment = @fragments[next.index]
    if fragment.references > 1 {
      fragment.references -= 1
      return
    }

    next = @discard(next.index)
  }
}

// Empties a slot, and returns the parent for the caller to release. That releases its branch too.
fn History.discard(edit self, index: u32) -> Id {
  spec was = (old @fragments)[index]
  spec id = Id { index, serial: was.serial }

  proved require index < @fragments.size and @fragments[index].is_stored()
  proved require id.serial < @last_full or (was.references == 1 and @held(id) > 0)
  claim @has_traded(old self, gained: result, lost: id) and @has_same_steps(old self)
  claim every other: Id {
    identical(@get(other), if other == id { none } else { (old self).get(other) })
  }

  claim if was.references == 1 { @held(id) == (old self).held(id) - 1 }

  edit fragment = @fragments[index]
  fragment.serial = vacant_serial
  @ages.remove(index, fragment.rank)
  @vacant.push(index)
  if fragment.cause is :joined(branch) { @unreleased.push(branch.id) }
  fragment.parent.id
}
