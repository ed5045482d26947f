// What a backtrace has to show of the truth. This is the specification that `stitch` is proved
// against, and it knows nothing of fragments. None of it is built.

import ../backtrace { Backtrace, Branch, End, Gap, Position, Step }
import ./truth { Line, TrueRetry, WholeStack, shows_stack }

// A fragment captures at most `max_frames`, and only an event with a number below `last_full` may
// have been cut.
pub spec data Limits { max_frames: Int, last_full: Int }

// The work that a branch stands for, and the step at which it joined, unless it's the task's own.
pub spec data Source<Frame: Plain> {
  line: Line<Frame>,
  stack: WholeStack<Frame>,
  joined_at: Position,
}

// What's left of a branch's line before each step that it lists, and after the last.
pub spec data Route<Frame: Plain> { left: List<Line<Frame>> }

// How a backtrace lines up with the truth. Both lists have an item for each branch.
pub spec data Reading<Frame: Plain> { sources: List<Source<Frame>>, routes: List<Route<Frame>> }

// The backtrace accounts for each event that led to a task with this line and stack, and shows
// nothing else.
pub spec fn is_faithful<Frame: Plain>(
  trace: Backtrace<Frame>,
  line: Line<Frame>,
  stack: WholeStack<Frame>,
  limits: Limits,
) -> Bool {
  any reading: Reading<Frame> { reading.fits(trace, line, stack, limits) }
}

pub spec fn Reading.fits(
  self,
  trace: Backtrace<Frame>,
  line: Line<Frame>,
  stack: WholeStack<Frame>,
  limits: Limits,
) -> Bool {
  @sources.size == @routes.size == trace.branches.size
    and @sources.size > 0
    and identical(@sources[0].line, line)
    and identical(@sources[0].stack, stack)
    and (every number in 1..@sources.size {
      joins_earlier(trace.branches, number, @sources[number].joined_at)
    })
    and every number, branch in trace.branches { @shows_branch(branch, number, limits) }
}

// A branch is only there because an earlier one lists its join.
pub spec fn joins_earlier<Frame: Plain>(
  branches: [Branch<Frame>],
  number: Int,
  at: Position,
) -> Bool {
  at.branch < min(number, branches.size)
    and branches[at.branch].steps.get(at.step) is some(:joined(joined))
    and joined == number
}

pub spec fn Reading.shows_branch(self, branch: Branch<Frame>, number: Int, limits: Limits) -> Bool {
  if not (0 <= number < min(@sources.size, @routes.size)) { return false }
  source = @sources[number]
  left = @routes[number].left
  branch.request == source.line.request()
    and shows_stack(
      branch.stack,
      source.stack,
      if number == 0 { source.stack.frames.size } else { limits.max_frames },
    )
    and shows_steps(branch.steps, left, @sources, limits)
    and identical(left[0], source.line)
    and shows_end(branch.end, left[branch.steps.size], @routes, limits)
    and if branch.end is :shared(position) { position.branch < number }
}

pub spec fn shows_steps<Frame: Plain>(
  steps: [Step<Frame>],
  left: [Line<Frame>],
  sources: [Source<Frame>],
  limits: Limits,
) -> Bool {
  left.size == steps.size + 1
    // A fold comes just before a retry that's listed.
    and (every at, step in steps {
      if step is :folded(gap) {
        at > 0
          and steps[at - 1] is :retried(_, _, _) | :retried_operation(_, _, _, _)
          and left[at - 1] is :step(event)
          and event.kind is :retried(retry)
          and shows_fold(gap, retry, left[at], left[at + 1])
      }
    })
    and every at, step in steps { shows_step(step, left[at], left[at + 1], sources, limits) }
}

// A fold has all the earlier retries of its retry's chain, and all those of inner chains since its
// first attempt. It hides no retry of an outer chain.
pub spec fn shows_fold<Frame: Plain>(
  gap: Gap,
  retry: TrueRetry<Frame>,
  line: Line<Frame>,
  rest: Line<Frame>,
) -> Bool {
  level = retry.level
  identical(rest, line.first_attempt(level))
    and gap.retries == line.retries_at(level) - rest.retries_at(level) == retry.place() - 1
    and gap.retries > 0
    and gap.inner_retries == line.retries_within(level) - rest.retries_within(level) >= 0
    and line.retries_outside(level) == rest.retries_outside(level)
}

// The step shows all that `line` has beyond `rest`. That's one event, unless it's a fold.
pub spec fn shows_step<Frame: Plain>(
  step: Step<Frame>,
  line: Line<Frame>,
  rest: Line<Frame>,
  sources: [Source<Frame>],
  limits: Limits,
) -> Bool {
  :step(event) = line else return false
  match step {
    :scheduled(via, stack) => event.kind is :scheduled(true_via)
      and via == true_via
      and shows_stack(stack, event.stack, limits.max_frames)
      and identical(rest, event.before)
    :retried(via, number, stack) | :retried_operation(_, via, number, stack) => event.kind
        is :retried(retry)
      and identical(
        retry.operation,
        if step is :retried_operation(name, _, _, _) { some(name) } else { none },
      )
      and via == retry.via
      and number == retry.number
      and shows_stack(stack, event.stack, limits.max_frames)
      and identical(rest, event.before)
    :joined(number) => event.kind is :joined(arrived)
      and 0 < number < sources.size
      and identical(sources[number].line, arrived)
      and identical(sources[number].stack, event.stack)
      and identical(rest, event.before)
    :folded(gap) => line.continues(rest)
      and gap.steps == line.steps() - rest.steps() > 0
      and gap.retries + gap.inner_retries == line.retries() - rest.retries()
      and gap.joins == line.joins() - rest.joins()
  }
}

// The end accounts for all of the line that the steps didn't.
pub spec fn shows_end<Frame: Plain>(
  end: End,
  rest: Line<Frame>,
  routes: [Route<Frame>],
  limits: Limits,
) -> Bool {
  match end {
    :start => rest is :start(_)
    :shared(position) => is_listed(routes, position, rest)
    :cut(gap) => rest is :step(event)
      and 1 <= event.number < limits.last_full
      and gap.steps == rest.steps()
      and gap.retries == rest.retries()
      and gap.inner_retries == 0
      and gap.joins == rest.joins()
  }
}

// There's a step at this position, and the line is shown from there on.
pub spec fn is_listed<Frame: Plain>(
  routes: [Route<Frame>],
  at: Position,
  line: Line<Frame>,
) -> Bool {
  at.branch < routes.size
    and at.step + 1 < routes[at.branch].left.size
    and identical(routes[at.branch].left[at.step], line)
}
