// What a stitcher answers when it's asked about a task. It's plain data, and stays as it is
// whatever the stitcher does next.

pub module

// How work was handed on.
pub type Via = queue | timer | callback

// The frames are listed innermost first. `cut` counts the outer ones that weren't captured.
pub data Stack<Frame: Plain> { frames: List<Frame>, cut: Size = 0 }

// Exactly how many steps are missing from one branch, and how many of them were retries. Branches
// that joined it there are missing too, but only the joins themselves are counted.
pub data Gap { steps: Int, retries: Int }

pub type Step<Frame: Plain> =
  // A task that had this stack scheduled the work that followed.
  | scheduled(Via, Stack<Frame>)
  // The same, but as a retry with this number. The first retry is number 1.
  | retried(Via, Int, Stack<Frame>)
  // Earlier retries, and all that their attempts did, were folded away here.
  | folded(Gap)
  // The branch with this number met the work here.
  | joined(Size)

// Where a step is in a backtrace. Both numbers count from 0.
pub data Position { branch: Size, step: Size }

// What comes before a branch's oldest step.
pub type End =
  // Nothing does, since that's where its request started.
  | start
  // The rest is shared with an earlier branch, and is listed only there.
  | shared(Position)
  // The rest was removed to keep within the budget.
  | cut(Gap)

// One line of work, with its newest step first. The stack is the one that it had when it joined, or
// has now if it's the task's own.
pub data Branch<Frame: Plain> {
  request: Int,
  stack: Stack<Frame>,
  steps: List<Step<Frame>>,
  end: End,
}

// Branch 0 is the task's own. No step is listed twice, so a backtrace is never larger than the
// history behind it, however often its branches fork and meet.
pub data Backtrace<Frame: Plain> { branches: List<Branch<Frame>> }

// The line of work that the task itself is on.
pub fn Backtrace.own(self) -> read Branch<Frame> { @branches[0] }
