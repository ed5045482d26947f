// The operations that a task has open, one within another, each with its own chain of retries.
//
// A task's present chain is always its innermost, and is the only one that a retry can reach.
// Opening an operation sets that chain aside, and closing the operation brings it back.

import ./history { Chain }

pub const max_open = 8

// `outer` is the chain that was set aside when this operation was opened.
pub data Operation<Frame: Plain> { name: Frame, outer: Chain }

// How often each of a task's chains has been retried. The outermost operation is first.
pub data Counts<Frame: Plain> { unnamed: Int, operations: List<OperationCount<Frame>> = [] }

pub data OperationCount<Frame: Plain> { name: Frame, count: Int }

// Closes all but the outermost `kept` operations.
internal fn close_within<Frame: Plain>(
  edit open: List<Operation<Frame>>,
  edit present: Chain,
  kept: Size,
) {
  present = chain_at(open, present, kept)
  open.truncate(kept)
}

internal fn counts<Frame: Plain>(open: [Operation<Frame>], present: Chain) -> Counts<Frame> {
  Counts {
    unnamed: chain_at(open, present, 0).count,
    operations: List.filled_by(open.size, at => OperationCount {
      name: open[at].name,
      count: chain_at(open, present, at + 1).count,
    }),
  }
}

// The unnamed chain is at level 0, and the outermost operation's is at level 1.
fn chain_at<Frame: Plain>(open: [Operation<Frame>], present: Chain, level: Int) -> Chain {
  open.get(level)?.outer else present
}
