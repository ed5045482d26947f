// What must never happen to someone who reads a backtrace, said without the terms of faithful.stet.
// The lemmas show that a faithful backtrace rules it out, which is a check on that specification.

import ../backtrace { Backtrace, Step }
import ./faithful { Limits, Reading, Source, is_faithful, shows_steps }
import ./truth { Line, WholeStack }

// The line started with this request, or was joined by a line that involves it.
pub spec fn involves<Frame: Plain>(line: Line<Frame>, request: Int) -> Bool {
  claim if line.request() == request { result }

  match line {
    :start(own) => own == request
    :step(event) => involves(event.before, request)
      or (event.kind is :joined(branch) and involves(branch, request))
  }
}

// No request is blamed that had no part in the line.
pub spec fn names_no_stranger<Frame: Plain>(trace: Backtrace<Frame>, line: Line<Frame>) -> Bool {
  every branch in trace.branches { involves(line, branch.request) }
}

// Counting what the task's own branch lists and marks gives the true numbers of steps, retries and
// joins.
pub spec fn adds_up<Frame: Plain>(trace: Backtrace<Frame>, line: Line<Frame>) -> Bool {
  own = trace.branches.first() else return false
  steps_in(own.steps) + (if own.end is :cut(gap) { gap.steps } else { 0 }) == line.steps()
    and retries_shown(trace) == line.retries()
    and joins_in(own.steps) + (if own.end is :cut(gap) { gap.joins } else { 0 }) == line.joins()
}

// How many retries the task's own branch lists or marks as missing.
pub spec fn retries_shown<Frame: Plain>(trace: Backtrace<Frame>) -> Int {
  own = trace.branches.first() else return 0
  retries_in(own.steps) + if own.end is :cut(gap) { gap.retries } else { 0 }
}

spec fn steps_in<Frame: Plain>(steps: [Step<Frame>]) -> Int {
  steps.sum(step => if step is :folded(gap) { gap.steps } else { 1 })
}

spec fn retries_in<Frame: Plain>(steps: [Step<Frame>]) -> Int {
  steps.sum(step => match step {
    :scheduled(_, _) | :joined(_) => 0
    :retried(_, _, _) | :retried_operation(_, _, _, _) => 1
    :folded(gap) => gap.retries + gap.inner_retries
  })
}

spec fn joins_in<Frame: Plain>(steps: [Step<Frame>]) -> Int {
  steps.sum(step => if step is :folded(gap) { gap.joins } else { Int(step is :joined(_)) })
}

pub proof fn does_no_harm<Frame: Plain>(
  trace: Backtrace<Frame>,
  line: Line<Frame>,
  stack: WholeStack<Frame>,
  limits: Limits,
) {
  require is_faithful(trace, line, stack, limits)
  claim names_no_stranger(trace, line) and adds_up(trace, line)
  claim if limits.last_full == 1 {
    every branch in trace.branches { branch.end is not :cut(_) }
  }

  prove every reading: Reading<Frame> {
    if reading.fits(trace, line, stack, limits) {
      names_no_stranger(trace, line) and adds_up(trace, line)
    }
  } by {
    steps = trace.branches[0].steps
    steps_add_up(steps, reading.routes[0].left, reading.sources, limits, steps.size)
    prove every number, branch in trace.branches { involves(line, branch.request) } by {
      branch_is_involved(reading, trace, line, stack, limits, number, branch.request)
    }
  }
}

proof fn steps_add_up<Frame: Plain>(
  steps: [Step<Frame>],
  left: [Line<Frame>],
  sources: [Source<Frame>],
  limits: Limits,
  count: Int,
) {
  require shows_steps(steps, left, sources, limits), 0 <= count <= steps.size
  claim steps_in(steps[..count]) == left[0].steps() - left[count].steps()
  claim retries_in(steps[..count]) == left[0].retries() - left[count].retries()
  claim joins_in(steps[..count]) == left[0].joins() - left[count].joins()

  if count > 0 { steps_add_up(steps, left, sources, limits, count - 1) }
}

proof fn branch_is_involved<Frame: Plain>(
  reading: Reading<Frame>,
  trace: Backtrace<Frame>,
  line: Line<Frame>,
  stack: WholeStack<Frame>,
  limits: Limits,
  number: Int,
  request: Int,
) {
  require reading.fits(trace, line, stack, limits), 0 <= number < reading.sources.size
  require involves(reading.sources[number].line, request)
  decreases number
  claim involves(line, request)

  if number == 0 { return }
  at = reading.sources[number].joined_at
  steps = trace.branches[at.branch].steps
  left = reading.routes[at.branch].left
  rest_is_involved(steps, left, reading.sources, limits, at.step, request)
  branch_is_involved(reading, trace, line, stack, limits, at.branch, request)
}

proof fn rest_is_involved<Frame: Plain>(
  steps: [Step<Frame>],
  left: [Line<Frame>],
  sources: [Source<Frame>],
  limits: Limits,
  at: Int,
  request: Int,
) {
  require shows_steps(steps, left, sources, limits),
    0 <= at <= steps.size,
    involves(left[at], request)
  decreases at
  claim involves(left[0], request)

  if at == 0 { return }
  earlier_is_involved(left[at - 1], left[at], request)
  rest_is_involved(steps, left, sources, limits, at - 1, request)
}

proof fn earlier_is_involved<Frame: Plain>(line: Line<Frame>, earlier: Line<Frame>, request: Int) {
  claim if line.continues(earlier) and involves(earlier, request) { involves(line, request) }
}
