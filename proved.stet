// Claims about several calls in a row. Nothing calls these functions, which are here to be proved.

import ./backtrace { Via }
import ./spec/harm { retries_shown }
import ./stitcher { Stitcher, Task }

// A retry is never blamed on a bystander, such as its caller, or on work that a bystander schedules
// afterward. Someone who reads their backtraces counts as many retries as there were before.
pub fn retry_blames_no_bystander(
  edit stitcher: Stitcher<Int>,
  caller: Task,
  bystander: Task,
  via: Via,
  later_via: Via,
) -> ProofOnly<Bool> {
  claim succeeds
    == ((old stitcher).is_unfinished(caller) and (old stitcher).is_unfinished(bystander))
  claim if succeeds { result }

  before = stitcher.backtrace(bystander)
  _ = stitcher.retry(caller, via)
  later = stitcher.schedule(bystander, later_via)
  (after, of_later) = (stitcher.backtrace(bystander), stitcher.backtrace(later))
  proof_only(retries_shown(before) == retries_shown(after) == retries_shown(of_later))
}
