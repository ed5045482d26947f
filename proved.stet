// Claims about several calls in a row. Nothing calls these functions, which are here to be proved.

import ./backtrace { Via }
import ./spec/harm { retries_shown }
import ./stitcher { Counts, NotOpen, Stitcher, Task }

// A retry is never blamed on a bystander, such as its caller, or on work that a bystander schedules
// afterward. Someone who reads their backtraces counts as many retries as there were before.
pub fn retry_blames_no_bystander(
  edit stitcher: Stitcher<Int>,
  caller: Task,
  bystander: Task,
  via: Via,
  later_via: Via,
) -> ProofOnly<Bool> {
  claim succeeds
    == ((old stitcher).is_unfinished(caller) and (old stitcher).is_unfinished(bystander))
  claim if succeeds { result }

  before = stitcher.backtrace(bystander)
  _ = stitcher.retry(caller, via)
  later = stitcher.schedule(bystander, later_via)
  (after, of_later) = (stitcher.backtrace(bystander), stitcher.backtrace(later))
  proof_only(retries_shown(before) == retries_shown(after) == retries_shown(of_later))
}

// Nothing that's done to an operation changes a count outside it. Someone who reads the counts
// after each call finds the outer ones as they were, whether or not the operation was already open.
pub fn operation_changes_no_outer_count(
  edit stitcher: Stitcher<Int>,
  task: Task,
  name: Int,
  via: Via,
) -> ProofOnly<Bool> {
  claim never (fails NotOpen)
  claim if succeeds { result }

  before = stitcher.retry_counts(task)
  kept = before.operations.find_where(open => open.name == name) else before.operations.size
  outside = Counts { unnamed: before.unnamed, operations: copy before.operations[..kept] }

  stitcher.open_operation(task, name)
  opened = stitcher.retry_counts(task)
  attempt = stitcher.retry(task, via)
  retried = stitcher.retry_counts(attempt)
  _ = stitcher.retry_as_supervisor(attempt, via)
  supervised = stitcher.retry_counts(attempt)
  stitcher.begin_retries(attempt)
  begun = stitcher.retry_counts(attempt)
  stitcher.close_operation(attempt, name)
  closed = stitcher.retry_counts(attempt)
  proof_only(
    is_within(opened, outside)
      and is_within(retried, outside)
      and is_within(supervised, outside)
      and is_within(begun, outside)
      and closed == outside
  )
}

// Setting a count changes only that count. Someone who reads the counts finds the task's outer
// ones, and all of a bystander's, as they were.
pub fn set_count_changes_no_other(
  edit stitcher: Stitcher<Int>,
  task: Task,
  bystander: Task,
  count: Int,
) -> Bool {
  claim if succeeds { result }

  var expected = stitcher.retry_counts(task)
  depth = expected.operations.size
  if depth == 0 { expected.unnamed = count } else { expected.operations[depth - 1].count = count }
  before = stitcher.retry_counts(bystander)

  stitcher.set_retry_count(task, count)
  (own, after) = (stitcher.retry_counts(task), stitcher.retry_counts(bystander))
  own == expected and (bystander == task or after == before)
}

// A number from outside never makes a backtrace show retries that weren't recorded, or lose any
// that were. Someone who reads the next attempt's backtrace counts just one more.
pub fn set_count_invents_no_retries(
  edit stitcher: Stitcher<Int>,
  task: Task,
  count: Int,
  via: Via,
) -> ProofOnly<Bool> {
  claim if succeeds { result }

  before = stitcher.backtrace(task)
  stitcher.set_retry_count(task, count)
  attempt = stitcher.retry(task, via)
  (after, of_attempt) = (stitcher.backtrace(task), stitcher.backtrace(attempt))
  proof_only(retries_shown(before) == retries_shown(after) == retries_shown(of_attempt) - 1)
}

spec fn is_within(counts: Counts<Int>, outside: Counts<Int>) -> Bool {
  counts.unnamed == outside.unnamed and outside.operations.is_prefix_of(counts.operations)
}
