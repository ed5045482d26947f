// The terms in which the claims say what really happened, and what a backtrace has to show of it.
// None of this is built.

import ../backtrace { Stack }

// All of a task's stack at some moment, with its outermost frame first.
pub spec data WholeStack<Frame: Exact> { frames: List<Frame> = [] }

// `shown` has the innermost frames, as many as the limit allows, and counts all the others.
pub spec fn shows_stack<Frame: Plain>(
  shown: Stack<Frame>,
  whole: WholeStack<Frame>,
  limit: Int,
) -> Bool {
  size = whole.frames.size
  shown.frames.size == min(size, limit)
    and shown.cut == size - shown.frames.size
    and every i, frame in shown.frames { identical(frame, whole.frames[size - 1 - i]) }
}
