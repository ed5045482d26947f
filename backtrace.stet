// What a stitcher answers when it's asked about a task. It's plain data, and stays as it is
// whatever the stitcher does next.

pub module

// The frames are listed innermost first.
pub data Stack<Frame: Plain> { frames: List<Frame> }

pub data Backtrace<Frame: Plain> { request: Int, stack: Stack<Frame> }
