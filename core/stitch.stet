// Turns the fragments that a task leads to into its backtrace.

import ../backtrace { Backtrace, Branch, Gap, Position, Stack, Step }
import ./history { History, Id, Link }

// A branch that has been given its number, but may not have been followed yet.
type Tip<Frame: Plain> { stack: Stack<Frame>, newest: Link }

type Walk<Frame: Plain> { tips: List<Tip<Frame>>, listed: Map<Id, Position> }

// `stack` is the task's present one, and `newest` is the last step of its history.
pub fn stitch<Frame: Plain>(
  history: History<Frame>,
  stack: [Frame],
  newest: Link,
) -> Backtrace<Frame> {
  own = Tip { stack: Stack { frames: stack.reversed() }, newest }
  var walk = Walk { tips: [own], listed: Map() }, branches = List<Branch<Frame>>()

  // Each branch is followed to its end before the next, so the task's own is always listed whole.
  while branches.size < walk.tips.size { branches.push(walk.follow(history, branches.size)) }
  Backtrace { branches }
}

fn Walk.follow(edit self, history: History<Frame>, number: Size) -> Branch<Frame> {
  var link = @tips[number].newest
  var branch = Branch { request: link.request, stack: @tips[number].stack, steps: [], end: :start }

  while history.get(link.id) is some(fragment) {
    if @listed.get(link.id) is some(position) {
      branch.end = :shared(position)
      return branch
    }

    @listed[link.id] = Position { branch: number, step: branch.steps.size }
    stack = history.stack(link.id)
    match fragment.cause {
      :scheduled(via) => branch.steps.push(:scheduled(via, stack))
      :retried(retry) => {
        branch.steps.push(:retried(retry.via, retry.number, stack))

        // The link knows how long the line really is, so whatever the parent lacks was folded.
        gap = Gap {
          steps: link.length.steps - 1 - fragment.parent.length.steps,
          retries: link.length.retries - 1 - fragment.parent.length.retries,
        }

        if gap.steps > 0 { branch.steps.push(:folded(gap)) }
      }
      :joined(newest) => {
        branch.steps.push(:joined(@tips.size))
        @tips.push(Tip { stack, newest })
      }
    }

    link = fragment.parent
  }

  if link.length.steps > 0 { branch.end = :cut(link.length) }
  branch
}
