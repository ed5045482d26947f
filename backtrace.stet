// What a stitcher answers when it's asked about a task. It's plain data, and stays as it is
// whatever the stitcher does next.

pub module

// How work was handed on.
pub type Via = queue | timer | callback

// The frames are listed innermost first. `cut` counts the outer ones that weren't captured.
pub data Stack<Frame: Plain> { frames: List<Frame>, cut: Size = 0 }

// Exactly how many steps are missing from one branch, and how many of them were retries and joins.
// The branches that joined it there are missing too, and nothing within them is counted.
//
// A fold has its own chain's retries in `retries`, and those of the operations within that chain,
// at any depth, in `inner_retries`. A cut has all of them in `retries`.
pub data Gap { steps: Int, retries: Int, inner_retries: Int = 0, joins: Int = 0 }

pub type Step<Frame: Plain> =
  // A task that had this stack scheduled the work that followed.
  | scheduled(Via, Stack<Frame>)
  // The same, but as a retry of the unnamed chain, with this number. The first retry is number 1.
  | retried(Via, Int, Stack<Frame>)
  // Earlier retries, and all that their attempts did, were folded away here.
  | folded(Gap)
  // The branch with this number met the work here.
  | joined(Size)
  // Like `retried`, for the operation with this name.
  | retried_operation(Frame, Via, Int, Stack<Frame>)

// Where a step is in a backtrace. Both numbers count from 0.
pub data Position { branch: Size, step: Size }

// What comes before a branch's oldest step.
pub type End =
  // Nothing does, since that's where its request started.
  | start
  // The rest is shared with an earlier branch, and is listed only there.
  | shared(Position)
  // The rest was removed to keep within the budget.
  | cut(Gap)

// One line of work, with its newest step first. The stack is the one that it had when it joined, or
// has now if it's the task's own.
pub data Branch<Frame: Plain> {
  request: Int,
  stack: Stack<Frame>,
  steps: List<Step<Frame>>,
  end: End,
}

// Branch 0 is the task's own. No step is listed twice, so a backtrace is never larger than the
// history behind it, however often its branches fork and meet.
pub data Backtrace<Frame: Plain> { branches: List<Branch<Frame>> } where branches.size > 0

// The line of work that the task itself is on.
pub fn Backtrace.own(self) -> read Branch<Frame> {
  claim never panics

  @branches[0]
}

// The backtrace as lines of text, with every branch after the one that it joined.
pub fn Backtrace.render<Frame: Plain + Shown>(self) -> Text {
  var out = ""
  for number, branch in @branches {
    if number > 0 { out.add("branch {number}, ") }
    out.add("request {branch.request}\n")
    add_stack(edit out, branch.stack)
    for at, step in branch.steps { add_step(edit out, at, step) }
    match branch.end {
      :start => out.add("  start of the request\n")
      :shared(Position { branch: 0, step }) =>
        out.add("  continues at #{step} of the task itself\n")
      :shared(position) => out.add("  continues at #{position.step} of branch {position.branch}\n")
      :cut(gap) => out.add("  ... cut to save space: {describe(gap)}\n")
    }
  }

  out
}

fn add_step<Frame: Plain + Shown>(edit out: Text, at: Size, step: Step<Frame>) {
  out.add("  #{at} ")
  match step {
    :scheduled(via, stack) => {
      out.add("scheduled by {via.name}\n")
      add_stack(edit out, stack)
    }
    :retried(via, number, stack) => {
      out.add("retry {number.with_commas()} by {via.name}\n")
      add_stack(edit out, stack)
    }
    :retried_operation(name, via, number, stack) => {
      out.add("retry {number.with_commas()} of {name} by {via.name}\n")
      add_stack(edit out, stack)
    }
    :folded(gap) => out.add("... folded: {describe(gap)}\n")
    :joined(branch) => out.add("joined by branch {branch}\n")
  }
}

fn add_stack<Frame: Plain + Shown>(edit out: Text, stack: Stack<Frame>) {
  for frame in stack.frames { out.add("       at {frame}\n") }
  if stack.cut > 0 {
    out.add("       ... cut: {stack.cut.with_noun("outer frame", "outer frames")}\n")
  }
}

fn describe(gap: Gap) -> Text {
  steps = gap.steps.with_noun("step", "steps")
  joins = if gap.joins == 0 { "" } else { ", including {gap.joins.with_noun("join", "joins")}" }
  if gap.retries == 0 { return "{steps}{joins}" }
  retries = gap.retries.with_noun("retry", "retries")
  if gap.inner_retries == 0 { return "{retries} in {steps}{joins}" }
  "{retries} and {gap.inner_retries.with_noun("inner retry", "inner retries")} in {steps}{joins}"
}
