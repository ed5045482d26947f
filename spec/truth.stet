// The terms in which the claims say what really happened, and what a backtrace has to show of it.
// None of this is built.

import ../backtrace { Stack, Via }

// All of a task's stack at some moment, with its outermost frame first.
pub spec data WholeStack<Frame: Plain> { frames: List<Frame> = [] }

// `shown` has the innermost frames, as many as the limit allows, and counts all the others.
pub spec fn shows_stack<Frame: Plain>(
  shown: Stack<Frame>,
  whole: WholeStack<Frame>,
  limit: Int,
) -> Bool {
  size = whole.frames.size
  shown.frames.size == min(size, limit)
    and shown.cut == size - shown.frames.size
    and every i, frame in shown.frames { identical(frame, whole.frames[size - 1 - i]) }
}

// All that has led up to some moment. Nothing in it is ever folded, cut or shortened.
pub spec type Line<Frame: Plain> =
  // The request with this number started.
  | start(Int)
  | step(Event<Frame>)

// A stitcher numbers its events from 1, in the order that they happen.
pub spec data Event<Frame: Plain> {
  number: Int,
  kind: Kind<Frame>,
  stack: WholeStack<Frame>,
  before: Line<Frame>,
}

// A retry has its number, and a join has the line of the branch that arrived.
pub spec type Kind<Frame: Plain> = scheduled(Via) | retried(Via, Int) | joined(Line<Frame>)

pub spec fn Line.request(self) -> Int {
  match self {
    :start(request) => request
    :step(event) => event.before.request()
  }
}

pub spec fn Line.steps(self) -> Int {
  claim result >= 0

  if self is :step(event) { event.before.steps() + 1 } else { 0 }
}

pub spec fn Line.retries(self) -> Int {
  if self is :step(event) { event.before.retries() + Int(event.kind is :retried(_, _)) } else { 0 }
}

// The line as it was at the end of the first attempt, just before its latest retry number 1.
pub spec fn Line.first_attempt(self) -> Line<Frame> {
  :step(event) = self else return self
  if event.kind is :retried(_, 1) { event.before } else { event.before.first_attempt() }
}

// It's `earlier`, with none or more steps after it.
pub spec fn Line.continues(self, earlier: Line<Frame>) -> Bool {
  claim if result { identical(self, earlier) or earlier.steps() < @steps() }

  identical(self, earlier) or (self is :step(event) and event.before.continues(earlier))
}

// All there is to know about an unfinished task. `retry_count` is the number of its latest retry,
// or 0 if it has had none since `begin_retries`.
pub spec data Truth<Frame: Plain> {
  line: Line<Frame>,
  stack: WholeStack<Frame> = WholeStack {},
  retry_count: Int = 0,
}

// The task's line with one more event, which captured `stack`.
pub spec fn Truth.then(
  self,
  number: Int,
  kind: Kind<Frame>,
  stack: WholeStack<Frame>,
) -> Line<Frame> {
  :step(Event { number, kind, stack, before: @line })
}

// The task with at most this many of its outermost frames.
pub spec fn Truth.unwound(self, depth: Int) -> Truth<Frame> {
  Truth {
    ..self,
    stack: WholeStack { frames: @stack.frames[..max(0, min(depth, @stack.frames.size))] },
  }
}
