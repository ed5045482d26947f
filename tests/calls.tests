// The calls that random work makes. The stitcher, the plain version and the record are each told of
// them in these terms, and share nothing else.

import ../backtrace { Via }

pub type Caller = ordinary | supervisor

// A task is known by its place among the unfinished ones, oldest first.
type Place = Int

pub type Call =
  // It has the request's number.
  | start(Int)
  // It has the frame.
  | enter(Place, Int)
  | leave(Place)
  | unwind(Place, Size)
  | schedule(Place, Via)
  | retry(Place, Via, Caller)
  | begin_retries(Place)
  | set_count(Place, Int)
  // These two have the operation's name.
  | open(Place, Int)
  | close(Place, Int)
  | close_all(Place)
  // The first task joins the second.
  | join(Place, Place)
  | finish(Place)

// Why a call on an unfinished task failed.
pub type Refusal = empty_stack | count_out_of_range | too_many_operations | not_open
