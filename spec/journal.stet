// The terms in which a History's claims tie its fragments to what really happened. None of this is
// built.

part of history

// Every step that has been added, by its serial number. Nothing is ever removed, and the first item
// of each list is unused.
pub spec type Journal<Frame: Plain> {
  // All that led up to the step.
  lines: List<Line<Frame>>,
  // The `first_attempt` of the latest retry in its line.
  first_attempts: List<Link?>,
}
  claim @lines.size == @first_attempts.size > 0
  claim every serial in 1..@lines.size { @lines[serial] is :step(event) and event.number == serial }
  claim every serial, first in @first_attempts {
    if first is some(link) {
      link.id.serial < serial
        and describes(link, line_in(@lines, link))
        and @lines[serial] is :step(event)
        and @lines[serial].retries() > link.length.retries
        and identical(line_in(@lines, link), @lines[serial].first_attempt())
        and can_fold(event.before, line_in(@lines, link))
    }
  }

spec fn line_in<Frame: Plain>(lines: [Line<Frame>], link: Link) -> Line<Frame> {
  if 0 < link.id.serial < lines.size { lines[link.id.serial] } else { :start(link.request) }
}

spec fn describes<Frame: Plain>(link: Link, line: Line<Frame>) -> Bool {
  link.request == line.request()
    and link.length.steps == line.steps()
    and link.length.retries == line.retries()
}

// The line is `earlier`, or goes on from it with at least one retry.
spec fn can_fold<Frame: Plain>(line: Line<Frame>, earlier: Line<Frame>) -> Bool {
  identical(line, earlier) or (line.continues(earlier) and line.retries() > earlier.retries())
}

spec fn Journal.new() -> Journal<Frame> { Journal { lines: [:start(0)], first_attempts: [none] } }

// What really led up to the step that a link points to, whether or not that's still stored.
pub spec fn Journal.line(self, link: Link) -> Line<Frame> { line_in(@lines, link) }

pub spec fn Journal.line_at(self, id: Id) -> Line<Frame> { @lines.get(id.serial) else :start(0) }

pub spec fn Journal.stack(self, id: Id) -> WholeStack<Frame> {
  if @line_at(id) is :step(event) { event.stack } else { WholeStack {} }
}

// What the link says of its line is true.
pub spec fn Journal.is_true(self, link: Link) -> Bool {
  link.id.serial < @lines.size and describes(link, @line(link))
}

pub spec fn Journal.first_attempt(self, id: Id) -> Link? {
  if id.serial < @first_attempts.size { @first_attempts[id.serial] } else { none }
}

pub spec fn Journal.first_attempt_after(self, parent: Link, cause: Cause<Frame>) -> Link? {
  if cause is :retried(retry) { retry.first_attempt } else { @first_attempt(parent.id) }
}

pub spec fn Journal.kind(self, cause: Cause<Frame>) -> Kind<Frame> {
  match cause {
    :scheduled(via) => :scheduled(via)
    :retried(retry) => :retried(retry.via, retry.number)
    :joined(branch) => :joined(@line(branch))
  }
}

// Its links are true, and a retry either begins a chain or is the next in its parent's.
pub spec fn Journal.allows(self, parent: Link, cause: Cause<Frame>) -> Bool {
  @is_true(parent) and match cause {
    :scheduled(_) => true
    :retried(retry) => retry.number
        == parent.length.retries - retry.first_attempt.length.retries + 1
      and (retry.first_attempt == parent or retry.first_attempt == @first_attempt(parent.id))
    :joined(branch) => @is_true(branch)
  }
}

// A task may have this as its newest step, after these retries.
pub spec fn Journal.allows_task(self, newest: Link, retries: Retries) -> Bool {
  @is_true(newest)
    and if retries.first_attempt is some(first) {
      first == @first_attempt(newest.id)
        and retries.count == newest.length.retries - first.length.retries
    } else {
      retries.count == 0
    }
}

// The line that a step would make, if it were added next.
pub spec fn Journal.line_after(
  self,
  parent: Link,
  kind: Kind<Frame>,
  stack: [Frame],
) -> Line<Frame> {
  :step(Event {
    number: @lines.size,
    kind,
    stack: WholeStack { frames: stack },
    before: @line(parent),
  })
}

pub spec fn Journal.with_step(
  self,
  parent: Link,
  cause: Cause<Frame>,
  stack: [Frame],
) -> Journal<Frame> {
  require @allows(parent, cause)
  claim result.keeps(self)

  Journal {
    lines: @lines + [@line_after(parent, @kind(cause), stack)],
    first_attempts: @first_attempts + [@first_attempt_after(parent, cause)],
  }
}

// All that `before` said of a link or a task is still so.
pub spec fn Journal.keeps(self, before: Journal<Frame>) -> Bool {
  (every link: Link {
    if before.is_true(link) { @is_true(link) and identical(@line(link), before.line(link)) }
  })
    and every newest: Link {
      every retries: Retries {
        if before.allows_task(newest, retries) { @allows_task(newest, retries) }
      }
    }
}

// The fragment, which captured this stack, stands for the step with its serial number. Only a
// retry's parent may skip some of what came before it, and then it's the first attempt.
spec fn Journal.has(self, fragment: Fragment<Frame>, stack: WholeStack<Frame>) -> Bool {
  0 < fragment.serial < @lines.size
    and @is_true(fragment.parent)
    and @first_attempts[fragment.serial] == @first_attempt_after(fragment.parent, fragment.cause)
    and @lines[fragment.serial] is :step(event)
    and identical(event.kind, @kind(fragment.cause))
    and identical(event.stack, stack)
    and ((identical(event.before, @line(fragment.parent))
        and @allows(fragment.parent, fragment.cause))
      or (fragment.cause is :retried(retry)
        and fragment.parent == retry.first_attempt
        and retry.number == event.before.retries() - fragment.parent.length.retries + 1))
}
