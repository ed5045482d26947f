// The terms in which the claims say what really happened, and what a backtrace has to show of it.
// None of this is built.

import ../backtrace { Stack, Via }

// All of a task's stack at some moment, with its outermost frame first.
pub spec data WholeStack<Frame: Plain> { frames: List<Frame> = [] }

// `shown` has the innermost frames, as many as the limit allows, and counts all the others.
pub spec fn shows_stack<Frame: Plain>(
  shown: Stack<Frame>,
  whole: WholeStack<Frame>,
  limit: Int,
) -> Bool {
  size = whole.frames.size
  shown.frames.size == min(size, limit)
    and shown.cut == size - shown.frames.size
    and every i, frame in shown.frames { identical(frame, whole.frames[size - 1 - i]) }
}

// All that has led up to some moment. Nothing in it is ever folded, cut or shortened.
pub spec type Line<Frame: Plain> =
  // The request with this number started.
  | start(Int)
  | step(Event<Frame>)

// A stitcher numbers its events from 1, in the order that they happen.
pub spec data Event<Frame: Plain> {
  number: Int,
  kind: Kind<Frame>,
  stack: WholeStack<Frame>,
  before: Line<Frame>,
}

// A join has the line of the branch that arrived.
pub spec type Kind<Frame: Plain> = scheduled(Via) | retried(TrueRetry<Frame>) | joined(Line<Frame>)

// Its level is how many operations were open, so an inner chain has a greater level than an outer.
// `base` is the count that its chain began from.
pub spec data TrueRetry<Frame: Plain> {
  operation: Frame?,
  level: Int,
  via: Via,
  base: Int,
  number: Int,
}

// A chain's first retry has place 1, whatever its number is.
pub spec fn TrueRetry.place(self) -> Int { @number - @base }

pub spec fn Line.request(self) -> Int {
  match self {
    :start(request) => request
    :step(event) => event.before.request()
  }
}

pub spec fn Line.steps(self) -> Int {
  claim result >= 0

  if self is :step(event) { event.before.steps() + 1 } else { 0 }
}

pub spec fn Line.retries(self) -> Int {
  if self is :step(event) { event.before.retries() + Int(event.kind is :retried(_)) } else { 0 }
}

// The joins on this line itself, and not those within its branches.
pub spec fn Line.joins(self) -> Int {
  if self is :step(event) { event.before.joins() + Int(event.kind is :joined(_)) } else { 0 }
}

pub spec fn Line.retries_at(self, level: Int) -> Int {
  :step(event) = self else return 0
  event.before.retries_at(level) + Int(event.kind is :retried(retry) and retry.level == level)
}

pub spec fn Line.retries_outside(self, level: Int) -> Int {
  :step(event) = self else return 0
  event.before.retries_outside(level) + Int(event.kind is :retried(retry) and retry.level < level)
}

pub spec fn Line.retries_within(self, level: Int) -> Int {
  claim @retries_outside(level) + @retries_at(level) + result == @retries()

  :step(event) = self else return 0
  event.before.retries_within(level) + Int(event.kind is :retried(retry) and retry.level > level)
}

// The line as it was at the end of the first attempt, just before this level's latest chain.
pub spec fn Line.first_attempt(self, level: Int) -> Line<Frame> {
  :step(event) = self else return self
  if event.kind is :retried(retry) and retry.level == level and retry.place() == 1 {
    event.before
  } else {
    event.before.first_attempt(level)
  }
}

// It's `earlier`, with none or more steps after it.
pub spec fn Line.continues(self, earlier: Line<Frame>) -> Bool {
  claim if result { identical(self, earlier) or earlier.steps() < @steps() }

  identical(self, earlier) or (self is :step(event) and event.before.continues(earlier))
}

// A chain's count is the number of its latest retry, or its base if it has had none.
pub spec data TrueChain { base: Int = 0, count: Int = 0 }

// An open operation, and the chain just outside it.
pub spec data TrueOperation<Frame: Plain> { name: Frame, outer: TrueChain }

// All there is to know about an unfinished task. `chain` is its innermost, and the outermost
// operation is first.
pub spec data Truth<Frame: Plain> {
  line: Line<Frame>,
  stack: WholeStack<Frame> = WholeStack {},
  chain: TrueChain = TrueChain {},
  operations: List<TrueOperation<Frame>> = [],
}

// The unnamed chain is at level 0, and the outermost operation's is at level 1.
pub spec fn Truth.chain_at(self, level: Int) -> TrueChain {
  @operations.get(level)?.outer else @chain
}

// The task with all but this many of its outermost operations closed.
pub spec fn Truth.closed_within(self, kept: Int) -> Truth<Frame> {
  Truth {
    ..self,
    chain: @chain_at(kept),
    operations: @operations[..max(0, min(kept, @operations.size))],
  }
}

// A task retries its innermost chain.
pub spec fn Truth.next_retry(self, via: Via) -> Kind<Frame> {
  :retried(TrueRetry {
    operation: @operations.last()?.name,
    level: @operations.size,
    via,
    base: @chain.base,
    number: @chain.count + 1,
  })
}

// The task's line with one more event, which captured `stack`.
pub spec fn Truth.then(
  self,
  number: Int,
  kind: Kind<Frame>,
  stack: WholeStack<Frame>,
) -> Line<Frame> {
  :step(Event { number, kind, stack, before: @line })
}

// The task with at most this many of its outermost frames.
pub spec fn Truth.unwound(self, depth: Int) -> Truth<Frame> {
  Truth {
    ..self,
    stack: WholeStack { frames: @stack.frames[..max(0, min(depth, @stack.frames.size))] },
  }
}
