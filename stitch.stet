// Turns the fragments that a task leads to into its backtrace.

part spec/walk

import ./backtrace { Backtrace, Branch, Gap, Position, Stack, Step }
import ./spec/chains
import ./spec/faithful {
  Limits, Reading, Route, Source, is_faithful, is_listed, joins_earlier, shows_end, shows_steps,
}
import ./history { Fragment, History, Id, Length, Link, Retry }
import ./spec/truth { Line, WholeStack, shows_stack }

// A branch that has been given its number, but may not have been followed yet.
type Tip<Frame: Plain> { stack: Stack<Frame>, newest: Link }

type Walk<Frame: Plain> {
  tips: List<Tip<Frame>>,
  listed: Map<Id, Position>,
  // There's a source for each tip, and a route for each branch that has been followed.
  sources: ProofOnly<List<Source<Frame>>>,
  routes: ProofOnly<List<Route<Frame>>>,
}

pub spec fn limits_of<Frame: Plain>(history: History<Frame>) -> Limits {
  Limits { max_frames: history.max_frames(), last_full: history.last_full }
}

// `stack` is the task's present one, and `newest` is the last step of its history.
internal fn stitch<Frame: Plain>(
  history: History<Frame>,
  stack: [Frame],
  newest: Link,
) -> Backtrace<Frame> {
  spec line = history.journal.line(newest)
  spec whole = WholeStack { frames: stack }
  spec limits = limits_of(history)

  proved require history.can_follow(newest)
  claim is_faithful(result, line, whole, limits)

  own = Tip { stack: Stack { frames: stack.reversed() }, newest }
  var walk = Walk {
    tips: [own],
    listed: Map(),
    sources: proof_only(
      [Source { line, stack: whole, joined_at: Position { branch: 0, step: 0 } }]
    ),
    routes: proof_only([]),
  }

  var branches = List<Branch<Frame>>()

  // Each branch is followed to its end before the next, so the task's own is always listed whole.
  while branches.size < walk.tips.size {
    // Each tip was found at a join that one of the branches so far lists.
    invariant has_tips(history, walk.tips, walk.sources)
      and has_listed(history, walk.listed, walk.routes)
    invariant every branch_number in 1..walk.sources.size {
      joins_earlier(branches, branch_number, walk.sources[branch_number].joined_at)
    }

    // Those branches are faithful.
    invariant every branch_number, branch in branches {
      walk.reading().shows_branch(branch, branch_number, limits)
    }

    spec before = walk.reading()
    spec earlier = branches
    branches.push(walk.follow(history, branches.size))
    prove every branch_number, branch in earlier {
      walk.reading().shows_branch(branch, branch_number, limits)
    } by {
      still_shows(before, walk.reading(), branch, branch_number, limits)
    }
  }

  Backtrace { branches }
}

fn Walk.follow(edit self, history: History<Frame>, branch_number: Size) -> Branch<Frame> {
  spec limits = limits_of(history)

  proved require has_tips(history, @tips, @sources) and has_listed(history, @listed, @routes)
  proved require branch_number == @routes.size < @tips.size
  claim has_tips(history, @tips, @sources) and has_listed(history, @listed, @routes)
  claim (old @sources).is_prefix_of(@sources)
    and (old @routes).is_prefix_of(@routes)
    and @routes.size == branch_number + 1
  claim @reading().shows_branch(result, branch_number, limits)
  claim has_joins(result.steps, branch_number, @sources, old @sources.size)

  var link = @tips[branch_number].newest
  var branch = Branch {
    request: link.request,
    stack: @tips[branch_number].stack,
    steps: [],
    end: :start,
  }

  spec var left: List<Line<Frame>> = [history.journal.line(link)]

  while history.get(link.id) is some(fragment) {
    invariant history.can_follow(link) and has_tips(history, @tips, @sources)
    invariant (old @sources).is_prefix_of(@sources) and identical(@routes, old @routes)
    invariant has_listed(history, @listed, @routes + [Route { left }])
    invariant branch.request == (old @tips)[branch_number].newest.request
      and identical(branch.stack, (old @tips)[branch_number].stack)
      and branch.end is :start
    invariant every id, position in @listed {
      position.branch < branch_number or id.serial > link.id.serial
    }

    invariant shows_steps(branch.steps, left, @sources, limits)
    invariant identical(left[0], @sources[branch_number].line)
      and identical(left[branch.steps.size], history.journal.line(link))
    invariant has_joins(branch.steps, branch_number, @sources, old @sources.size)

    if @listed.get(link.id) is some(position) {
      branch.end = :shared(position)
      @routes = proof_only(@routes + [Route { left }])
      return branch
    }

    proof history.parent_can_be_followed(link.id)
    spec left_before = left
    spec left = left + passed(history, link)
    proof still_listed(history, @listed, @routes, left_before, left)
    position = Position { branch: branch_number, step: branch.steps.size }
    @listed[link.id] = position
    proof if fragment.cause is :retried(retry) {
      chains.chain_is_whole(history.journal.line(link), retry.level)
    }

    @list_step(history, link, fragment, proof_only(position), edit branch.steps)
    link = fragment.parent
  }

  if link.length.steps > 0 {
    Length { steps, retries, joins } = link.length
    branch.end = :cut(Gap { steps, retries, joins })
  }

  @routes = proof_only(@routes + [Route { left }])
  branch
}

// Lists the stored fragment that `link` points to, at `position`, and then any fold under it.
fn Walk.list_step(
  edit self,
  history: History<Frame>,
  link: Link,
  fragment: Fragment<Frame>,
  position: ProofOnly<Position>,
  edit steps: List<Step<Frame>>,
) {
  proved require identical(history.get(link.id), fragment)

  stack = history.stack(link.id)
  match fragment.cause {
    :scheduled(via) => steps.push(:scheduled(via, stack))
    :retried(retry) => {
      steps.push(retry_step(retry, stack))
      fold = fold_under(retry, link.length, fragment.parent.length)
      if fold is some(gap) { steps.push(:folded(gap)) }
    }
    :joined(newest) => {
      spec source = Source {
        line: history.journal.line(newest),
        stack: history.journal.stack(link.id),
        joined_at: position,
      }

      steps.push(:joined(@add_branch(Tip { stack, newest }, proof_only(source))))
    }
  }
}

// Gives a branch the next number, and leaves it to be followed later.
fn Walk.add_branch(edit self, take tip: Tip<Frame>, source: ProofOnly<Source<Frame>>) -> Size {
  @sources = proof_only(@sources + [source])
  @tips.push(tip)
  @tips.size - 1
}

fn retry_step<Frame: Plain>(retry: Retry<Frame>, take stack: Stack<Frame>) -> Step<Frame> {
  match retry.operation {
    some(name) => :retried_operation(name, retry.via, retry.number, stack)
    none => :retried(retry.via, retry.number, stack)
  }
}

// What was folded under a retry, if anything. `whole` is how long the line really is, with
// the retry, and `kept` is how long it was at the retry's stored parent.
fn fold_under<Frame: Plain>(retry: Retry<Frame>, whole: Length, kept: Length) -> Gap? {
  steps = whole.steps - 1 - kept.steps
  if steps == 0 { return none }

  // A fold has all the earlier retries of its chain. Any others are inner ones, since an outer
  // chain can't be retried while this one is open.
  earlier = retry.place() - 1
  Gap {
    steps,
    retries: earlier,
    inner_retries: whole.retries - 1 - kept.retries - earlier,
    joins: whole.joins - kept.joins,
  }
}
