// Turns the fragments that a task leads to into its backtrace.

part spec/walk

import ./backtrace { Backtrace, Branch, Gap, Position, Stack, Step }
import ./spec/chains
import ./spec/faithful {
  Limits, Reading, Route, Source, is_faithful, is_listed, joins_earlier, shows_end, shows_steps,
}
import ./history { Fragment, History, Id, Length, Link }
import ./spec/truth { Line, WholeStack, shows_stack }

// A branch that has been given its number, but may not have been followed yet.
type Tip<Frame: Plain> { stack: Stack<Frame>, newest: Link }

type Walk<Frame: Plain> {
  tips: List<Tip<Frame>>,
  listed: Map<Id, Position>,
  // There's a source for each tip, and a route for each branch that has been followed.
  sources: ProofOnly<List<Source<Frame>>>,
  routes: ProofOnly<List<Route<Frame>>>,
}

pub spec fn limits_of<Frame: Plain>(history: History<Frame>) -> Limits {
  Limits { max_frames: history.max_frames(), last_full: history.last_full }
}

// `stack` is the task's present one, and `newest` is the last step of its history.
internal fn stitch<Frame: Plain>(
  history: History<Frame>,
  stack: [Frame],
  newest: Link,
) -> Backtrace<Frame> {
  spec line = history.journal.line(newest)
  spec whole = WholeStack { frames: stack }
  spec limits = limits_of(history)

  proved require history.can_follow(newest)
  claim is_faithful(result, line, whole, limits)

  own = Tip { stack: Stack { frames: stack.reversed() }, newest }
  var walk = Walk {
    tips: [own],
    listed: Map(),
    sources: proof_only(
      [Source { line, stack: whole, joined_at: Position { branch: 0, step: 0 } }]
    ),
    routes: proof_only([]),
  }

  var branches = List<Branch<Frame>>()

  // Each branch is followed to its end before the next, so the task's own is always listed whole.
  while branches.size < walk.tips.size {
    // Each tip was found at a join that one of the branches so far lists.
    invariant has_tips(history, walk.tips, walk.sources)
      and has_listed(history, walk.listed, walk.routes)
    invariant every number in 1..walk.sources.size {
      joins_earlier(branches, number, walk.sources[number].joined_at)
    }

    // Those branches are faithful.
    invariant every number, branch in branches {
      walk.reading().shows_branch(branch, number, limits)
    }

    spec before = walk.reading()
    spec earlier = branches
    branches.push(walk.follow(history, branches.size))
    prove every number, branch in earlier {
      walk.reading().shows_branch(branch, number, limits)
    } by {
      still_shows(before, walk.reading(), branch, number, limits)
    }
  }

  Backtrace { branches }
}

fn Walk.follow(edit self, history: History<Frame>, number: Size) -> Branch<Frame> {
  spec limits = limits_of(history)

  proved require has_tips(history, @tips, @sources) and has_listed(history, @listed, @routes)
  proved require number == @routes.size < @tips.size
  claim has_tips(history, @tips, @sources) and has_listed(history, @listed, @routes)
  claim (old @sources).is_prefix_of(@sources)
    and (old @routes).is_prefix_of(@routes)
    and @routes.size == number + 1
  claim @reading().shows_branch(result, number, limits)
  claim has_joins(result.steps, number, @sources, old @sources.size)

  var link = @tips[number].newest
  var branch = Branch { request: link.request, stack: @tips[number].stack, steps: [], end: :start }
  spec var left: List<Line<Frame>> = [history.journal.line(link)]

  while history.get(link.id) is some(fragment) {
    invariant history.can_follow(link) and has_tips(history, @tips, @sources)
    invariant (old @sources).is_prefix_of(@sources) and identical(@routes, old @routes)
    invariant has_listed(history, @listed, @routes + [Route { left }])
    invariant branch.request == (old @tips)[number].newest.request
      and identical(branch.stack, (old @tips)[number].stack)
      and branch.end is :start
    invariant every id, position in @listed {
      position.branch < number or id.serial > link.id.serial
    }

    invariant shows_steps(branch.steps, left, @sources, limits)
    invariant identical(left[0], @sources[number].line)
      and identical(left[branch.steps.size], history.journal.line(link))
    invariant has_joins(branch.steps, number, @sources, old @sources.size)

    if @listed.get(link.id) is some(position) {
      branch.end = :shared(position)
      @routes = proof_only(@routes + [Route { left }])
      return branch
    }

    proof history.parent_can_be_followed(link.id)
    spec left_before = left
    spec left = left + passed(history, link)
    proof still_listed(history, @listed, @routes, left_before, left)
    @listed[link.id] = Position { branch: number, step: branch.steps.size }
    list_step(
      history,
      link,
      fragment,
      number,
      edit branch.steps,
      edit @tips,
      edit @sources,
      proof_only(left_before),
    )
    link = fragment.parent
  }

  if link.length.steps > 0 {
    Length { steps, retries, joins } = link.length
    branch.end = :cut(Gap { steps, retries, joins })
  }

  @routes = proof_only(@routes + [Route { left }])
  branch
}

// Lists the stored fragment that `link` points to, and what was folded between it and its parent.
fn list_step<Frame: Plain>(
  history: History<Frame>,
  link: Link,
  fragment: Fragment<Frame>,
  number: Size,
  edit steps: List<Step<Frame>>,
  edit tips: List<Tip<Frame>>,
  edit sources: ProofOnly<List<Source<Frame>>>,
  left: ProofOnly<List<Line<Frame>>>,
) {
  spec limits = limits_of(history)

  proved require history.can_follow(link) and identical(history.get(link.id), fragment)
  proved require has_tips(history, tips, sources) and tips.size > 0
  proved require shows_steps(steps, left, sources, limits)
    and identical(left[steps.size], history.journal.line(link))
  claim has_tips(history, tips, sources) and (old sources).is_prefix_of(sources)
  claim (old steps).is_prefix_of(steps) and has_joins(steps, number, sources, old sources.size)
  claim shows_steps(steps, left + passed(history, link), sources, limits)

  proof history.parent_can_be_followed(link.id)
  stack = history.stack(link.id)
  match fragment.cause {
    :scheduled(via) => steps.push(:scheduled(via, stack))
    :retried(retry) => {
      steps.push(match retry.operation {
        some(name) => :retried_operation(name, retry.via, retry.number, stack)
        none => :retried(retry.via, retry.number, stack)
      })

      // The link knows how long the line really is, so whatever the parent lacks was folded. That
      // has all the earlier retries of this chain. Any others are inner ones, since an outer chain
      // can't be retried while this one is open.
      earlier = retry.place() - 1
      gap = Gap {
        steps: link.length.steps - 1 - fragment.parent.length.steps,
        retries: earlier,
        inner_retries: link.length.retries - 1 - fragment.parent.length.retries - earlier,
        joins: link.length.joins - fragment.parent.length.joins,
      }

      proof chains.chain_is_whole(history.journal.line(link), retry.level)
      if gap.steps > 0 { steps.push(:folded(gap)) }
    }
    :joined(newest) => {
      spec joined_at = Position { branch: number, step: steps.size }
      spec source = Source {
        line: history.journal.line(newest),
        stack: history.journal.stack(link.id),
        joined_at,
      }

      sources = proof_only(sources + [source])
      steps.push(:joined(tips.size))
      tips.push(Tip { stack, newest })
    }
  }
}
