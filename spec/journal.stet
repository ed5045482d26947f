// The terms in which a History's claims tie its fragments to what really happened. None of this is
// built.

part of history

// Every step that has been added, by its serial number. Nothing is ever removed, and the first item
// of each list is unused.
pub spec type Journal<Frame: Plain> {
  // All that led up to the step.
  lines: List<Line<Frame>>,
  // The slot that its fragment was given.
  indexes: List<Int>,
}
  claim @lines.size == @indexes.size > 0 and @indexes[0] == no_fragment.index
  claim every serial in 1..@lines.size { @lines[serial] is :step(event) and event.number == serial }
  claim every serial in 1..@lines.size { is_nested(@lines[serial]) }

spec fn line_in<Frame: Plain>(lines: [Line<Frame>], link: Link) -> Line<Frame> {
  if 0 < link.id.serial < lines.size { lines[link.id.serial] } else { :start(link.request) }
}

spec fn describes<Frame: Plain>(link: Link, line: Line<Frame>) -> Bool {
  link.request == line.request()
    and link.length.steps == line.steps()
    and link.length.retries == line.retries()
    and link.length.joins == line.joins()
}

spec fn Journal.new() -> Journal<Frame> { Journal { lines: [:start(0)], indexes: [0] } }

// What really led up to the step that a link points to, whether or not that's still stored.
pub spec fn Journal.line(self, link: Link) -> Line<Frame> { line_in(@lines, link) }

pub spec fn Journal.line_at(self, id: Id) -> Line<Frame> { @lines.get(id.serial) else :start(0) }

pub spec fn Journal.stack(self, id: Id) -> WholeStack<Frame> {
  if @line_at(id) is :step(event) { event.stack } else { WholeStack {} }
}

// What the link says of its line is true.
pub spec fn Journal.is_true(self, link: Link) -> Bool {
  link.id.serial < @lines.size
    and link.id.index == @indexes[link.id.serial]
    and describes(link, @line(link))
}

// The claims take a retry's place from this, and not from the `Retry.place` that they check.
spec fn true_retry<Frame: Plain>(retry: Retry<Frame>) -> TrueRetry<Frame> {
  TrueRetry {
    operation: retry.operation,
    level: retry.level,
    via: retry.via,
    base: retry.base,
    number: retry.number,
  }
}

// The place of the chain's latest retry, or 0 if it has had none.
spec fn Chain.latest_place(self) -> Int { @count - @base }

pub spec fn Journal.kind(self, cause: Cause<Frame>) -> Kind<Frame> {
  match cause {
    :scheduled(via) => :scheduled(via)
    :retried(retry) => :retried(true_retry(retry))
    :joined(branch) => :joined(@line(branch))
  }
}

// Its links are true, and a retry either begins a chain or is the next in its parent's.
pub spec fn Journal.allows(self, parent: Link, cause: Cause<Frame>) -> Bool {
  @is_true(parent) and match cause {
    :scheduled(_) => true
    :retried(retry) => {
      place = true_retry(retry).place()
      (place == 1 and retry.first_attempt == parent)
        or @has_chain(@line(parent), retry.level, retry.first_attempt, place - 1)
    }
    :joined(branch) => @is_true(branch)
  }
}

// The line's chain at this level has had `count` retries since `first`.
pub spec fn Journal.has_chain(
  self,
  line: Line<Frame>,
  level: Int,
  first: Link,
  count: Int,
) -> Bool {
  @is_true(first)
    and identical(@line(first), line.first_attempt(level))
    and count == reached(line, level) > 0
}

// A task that has this as its newest step may have this chain at this level.
pub spec fn Journal.allows_task(self, newest: Link, level: Int, chain: Chain) -> Bool {
  @is_true(newest)
    and if chain.first_attempt is some(first) {
      @has_chain(@line(newest), level, first, chain.latest_place())
    } else {
      chain.latest_place() == 0
    }
}

// The line that a step would make, if it were added next.
pub spec fn Journal.line_after(
  self,
  parent: Link,
  kind: Kind<Frame>,
  stack: [Frame],
) -> Line<Frame> {
  :step(Event {
    number: @lines.size,
    kind,
    stack: WholeStack { frames: stack },
    before: @line(parent),
  })
}

pub spec fn Journal.with_step(
  self,
  parent: Link,
  cause: Cause<Frame>,
  stack: [Frame],
  index: u32,
) -> Journal<Frame> {
  require @allows(parent, cause)
  claim result.keeps(self)

  Journal {
    lines: @lines + [@line_after(parent, @kind(cause), stack)],
    indexes: @indexes + [Int(index)],
  }
}

// All that `before` said of a link is still so.
pub spec fn Journal.keeps(self, before: Journal<Frame>) -> Bool {
  every link: Link {
    if before.is_true(link) { @is_true(link) and identical(@line(link), before.line(link)) }
  }
}

// The fragment, which captured this stack, stands for the step with its serial number. Only a
// retry's parent may skip some of what came before it, and then it's the first attempt.
spec fn Journal.has(self, fragment: Fragment<Frame>, stack: WholeStack<Frame>) -> Bool {
  0 < fragment.serial < @lines.size
    and @is_true(fragment.parent)
    and @lines[fragment.serial] is :step(event)
    and identical(event.kind, @kind(fragment.cause))
    and identical(event.stack, stack)
    and (identical(event.before, @line(fragment.parent))
      or (fragment.cause is :retried(retry) and fragment.parent == retry.first_attempt))
    and match fragment.cause {
      :scheduled(_) => true
      :retried(retry) => retry.first_attempt.id.serial < fragment.serial
        and @has_chain(
          @lines[fragment.serial],
          retry.level,
          retry.first_attempt,
          true_retry(retry).place(),
        )
      :joined(branch) => @is_true(branch)
    }
}
