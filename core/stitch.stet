// Turns the fragments that a task leads to into its backtrace.

import ../backtrace { Backtrace, Stack, Step }
import ./history { History, Link }

// `stack` is the task's present one, and `newest` is the last step of its history.
pub fn stitch<Frame: Plain>(
  history: History<Frame>,
  stack: [Frame],
  newest: Link,
) -> Backtrace<Frame> {
  var steps = List<Step<Frame>>(), link = newest
  while history.get(link.id) is some(fragment) {
    match fragment.cause {
      :scheduled(via) => steps.push(:scheduled(via, history.stack(link.id)))
    }

    link = fragment.parent
  }

  Backtrace { request: newest.request, stack: Stack { frames: stack.reversed() }, steps }
}
