// How chains of retries nest in a line, for the proofs about folds. None of this is built.

import ./truth { Line }

// The number of the line's newest event.
pub spec fn newest<Frame: Plain>(line: Line<Frame>) -> Int {
  if line is :step(event) { event.number } else { 0 }
}

// The place of the latest retry at this level, or 0 if an outer chain has been retried since.
pub spec fn reached<Frame: Plain>(line: Line<Frame>, level: Int) -> Int {
  :step(event) = line else return 0
  if event.kind is :retried(retry) and retry.level <= level {
    if retry.level == level { retry.place() } else { 0 }
  } else {
    reached(event.before, level)
  }
}

// Its events are in order, and each retry either begins a chain or is the next in one.
pub spec fn is_nested<Frame: Plain>(line: Line<Frame>) -> Bool {
  :step(event) = line else return true
  is_nested(event.before)
    and newest(event.before) < event.number
    and if event.kind is :retried(retry) {
      retry.place() == 1 or retry.place() - 1 == reached(event.before, retry.level) > 0
    }
}

// Since a chain's first attempt, the line has had each of its retries, and none of an outer chain.
pub proof fn chain_is_whole<Frame: Plain>(line: Line<Frame>, level: Int) {
  spec first = line.first_attempt(level)

  require is_nested(line), reached(line, level) > 0

  claim line.continues(first) and first.steps() < line.steps() and newest(first) < newest(line)
  claim line.retries_at(level) - first.retries_at(level) == reached(line, level)
  claim line.retries_within(level) >= first.retries_within(level)
  claim line.retries_outside(level) == first.retries_outside(level)

  if line is :step(event) and reached(event.before, level) > 0 {
    chain_is_whole(event.before, level)
  }
}

// Going back to a chain's first attempt stays within the present attempt of any outer chain.
pub proof fn outer_chain_is_kept<Frame: Plain>(line: Line<Frame>, level: Int, outer: Int) {
  spec first = line.first_attempt(level)

  require is_nested(line), reached(line, level) > 0, outer < level

  claim reached(first, outer) == reached(line, outer)
  claim identical(first.first_attempt(outer), line.first_attempt(outer))

  if line is :step(event) and reached(event.before, level) > 0 {
    outer_chain_is_kept(event.before, level, outer)
  }
}
