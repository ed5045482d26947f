// What a stitcher answers when it's asked about a task. It's plain data, and stays as it is
// whatever the stitcher does next.

pub module

// How work was handed on.
pub type Via = queue | timer | callback

// The frames are listed innermost first. `cut` counts the outer ones that weren't captured.
pub data Stack<Frame: Plain> { frames: List<Frame>, cut: Size = 0 }

// A task that had this stack scheduled the work that followed.
pub type Step<Frame: Plain> = scheduled(Via, Stack<Frame>)

// The steps are listed newest first.
pub data Backtrace<Frame: Plain> { request: Int, stack: Stack<Frame>, steps: List<Step<Frame>> }
