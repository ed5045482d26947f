// What a walk keeps true as it goes, for the proof of `stitch`. None of this is built.

part of stitch

// What's left of the line after each step that's listed for a fragment.
spec fn passed<Frame: Plain>(history: History<Frame>, link: Link) -> [Line<Frame>] {
  fragment = history.get(link.id) else return []
  :step(event) = history.journal.line(link) else return []
  rest = history.journal.line(fragment.parent)
  if event.before.steps() > rest.steps() { [event.before, rest] } else { [rest] }
}

proof fn still_listed<Frame: Plain>(
  history: History<Frame>,
  listed: Map<Id, Position>,
  routes: [Route<Frame>],
  before: [Line<Frame>],
  after: [Line<Frame>],
) {
  require has_listed(history, listed, routes + [Route { left: before }]), before.is_prefix_of(after)
  claim has_listed(history, listed, routes + [Route { left: after }])
}

spec fn Walk.reading(self) -> Reading<Frame> { Reading { sources: @sources, routes: @routes } }

// Each tip is where its source ended.
spec fn has_tips<Frame: Plain>(
  history: History<Frame>,
  tips: [Tip<Frame>],
  sources: [Source<Frame>],
) -> Bool {
  tips.size == sources.size and every number, tip in tips {
    source = sources[number]
    history.can_follow(tip.newest)
      and identical(source.line, history.journal.line(tip.newest))
      and shows_stack(
        tip.stack,
        source.stack,
        if number == 0 { source.stack.frames.size } else { history.max_frames() },
      )
  }
}

spec fn has_listed<Frame: Plain>(
  history: History<Frame>,
  listed: Map<Id, Position>,
  routes: [Route<Frame>],
) -> Bool {
  every id, position in listed { is_listed(routes, position, history.journal.line_at(id)) }
}

// The sources from `first` on joined at these steps, which are those of branch `number`.
spec fn has_joins<Frame: Plain>(
  steps: [Step<Frame>],
  number: Int,
  sources: [Source<Frame>],
  first: Int,
) -> Bool {
  every each in max(first, 0)..sources.size {
    at = sources[each].joined_at
    at.branch == number and steps.get(at.step) is some(:joined(joined)) and joined == each
  }
}

proof fn still_shows<Frame: Plain>(
  before: Reading<Frame>,
  after: Reading<Frame>,
  branch: Branch<Frame>,
  number: Int,
  limits: Limits,
) {
  require before.sources.is_prefix_of(after.sources), before.routes.is_prefix_of(after.routes)
  require before.shows_branch(branch, number, limits)
  claim after.shows_branch(branch, number, limits)
}
