// A plain version of the stitcher. It records every event for good, counts by walking back through
// them, and works out what's still stored by searching from each task after every change.

import ../backtrace { Backtrace, Branch, Gap, Position, Stack, Step, Via }
import ../stitcher { Budget, Counts, OperationCount }
import ./calls { Call, Refusal }

// Events are named by their place in `Model.events`.
data Line { request: Int, last: Int? }

// A chain is known by the count that it began from, until it has a retry.
type Chain = begun(Int) | last_retry(Int)

data Retry { open: List<Int>, via: Via, previous: Chain, first_attempt: Line }
type Kind = scheduled(Via) | retried(Retry) | joined(Line)
data Event { kind: Kind, before: Line, stack: List<Int>, is_folded: Bool = false }

// `open` has the names of its operations. `chains` has the unnamed one, and one for each of those.
pub data ModelTask {
  line: Line,
  open: List<Int> = [],
  chains: List<Chain> = [:begun(0)],
  stack: List<Int> = [],
}

pub data Model {
  budget: Budget,
  tasks: List<ModelTask> = [],
  events: List<Event> = [],
  stored: Set<Int> = Set(),
}

// Makes the call, or says why it's refused.
pub fn Model.apply(edit self, call: Call) -> Refusal? {
  match call {
    :start(request) => @start(request)
    :enter(task, frame) => @tasks[task].stack.push(frame)
    :leave(task) => if @tasks[task].stack.pop() is none { return :empty_stack }
    :unwind(task, depth) => while @tasks[task].stack.size > depth { _ = @tasks[task].stack.pop() }
    :schedule(task, via) => @schedule(task, via)
    :retry(task, via, :ordinary) => @retry(task, via)
    :retry(task, via, :supervisor) => @retry_as_supervisor(task, via)
    :begin_retries(task) => @tasks[task].begin_retries()
    :set_count(task, count) => if not @set_retry_count(task, count) { return :count_out_of_range }
    :open(task, name) => if not @tasks[task].open_operation(name) { return :too_many_operations }
    :close(task, name) => if not @tasks[task].close_operation(name) { return :not_open }
    :close_all(task) => @tasks[task].close_all_operations()
    :join(branch, into) => @join(branch, into)
    :finish(task) => @finish(task)
  }

  none
}

fn Model.start(edit self, request: Int) {
  @tasks.push(ModelTask { line: Line { request, last: none } })
}

fn Model.schedule(edit self, task: Int, via: Via) {
  line = @record(:scheduled(via), @tasks[task].line, @tasks[task].stack)
  @tasks.push(ModelTask { ..@tasks[task], line, stack: [] })
}

fn Model.retry(edit self, task: Int, via: Via) {
  open = @tasks[task].open
  previous = @tasks[task].chains[open.size]
  var first_attempt = @tasks[task].line
  if previous is :last_retry(id) and @events[id].kind is :retried(retry) {
    first_attempt = retry.first_attempt
    @events[id].is_folded = true
    @sweep()
  }

  kind: Kind = :retried(Retry { open, via, previous, first_attempt })
  line = @record(kind, @tasks[task].line, @tasks[task].stack)
  var child = ModelTask { ..@tasks[task], line, stack: [] }
  child.chains[open.size] = :last_retry(@events.size - 1)
  @tasks.push(child)
}

fn Model.retry_as_supervisor(edit self, task: Int, via: Via) {
  @retry(task, via)
  @tasks[task] = ModelTask { ..@tasks[@tasks.size - 1], stack: @tasks[task].stack }
}

fn ModelTask.begin_retries(edit self) { @chains[@open.size] = :begun(0) }

// Returns false if it's refused.
fn Model.set_retry_count(edit self, task: Int, count: Int) -> Bool {
  if count < 0 or count > 1_000_000_000 { return false }
  innermost = @tasks[task].open.size
  if @count(@tasks[task].chains[innermost]) != count {
    @tasks[task].chains[innermost] = :begun(count)
  }

  true
}

// Returns false if it's refused, as `close_operation` does.
fn ModelTask.open_operation(edit self, name: Int) -> Bool {
  if not @open.has(name) {
    if @open.size == 8 { return false }
    @open.push(name)
    @chains.push(:begun(0))
  }

  while @open.last() != name { @close_innermost() }
  true
}

fn ModelTask.close_operation(edit self, name: Int) -> Bool {
  was_open = @open.has(name)
  while @open.has(name) { @close_innermost() }
  was_open
}

fn ModelTask.close_all_operations(edit self) {
  if @open.first() is some(outermost) { _ = @close_operation(outermost) }
}

fn ModelTask.close_innermost(edit self) {
  _ = @open.pop()
  _ = @chains.pop()
}

pub fn Model.retry_counts(self, task: Int) -> Counts<Int> {
  ModelTask { open, chains, .. } = @tasks[task]
  counts = chains.map(chain => @count(chain))
  operations =
    List.filled_by(open.size, at => OperationCount { name: open[at], count: counts[at + 1] })
  Counts { unnamed: counts[0], operations }
}

fn Model.join(edit self, branch: Int, into: Int) {
  line = @record(:joined(@tasks[branch].line), @tasks[into].line, @tasks[branch].stack)
  @tasks[into].line = line
}

fn Model.finish(edit self, task: Int) {
  _ = @tasks.remove(task)
  @sweep()
}

fn Model.record(edit self, kind: Kind, before: Line, stack: [Int]) -> Line {
  if @stored.size == @budget.fragments { @cut_one() }
  @stored.add(@events.size)
  @events.push(Event { kind, before, stack: copy stack })
  Line { request: before.request, last: @events.size - 1 }
}

fn Model.cut_one(edit self) {
  near = @stored.filter(id => @depth(id) <= @budget.short_chain).keys()
  far = @stored.filter(id => @depth(id) > @budget.short_chain).keys()
  is_crowded = 100 * near.size > 99 * @budget.fragments
  oldest = (if is_crowded { near.min() } else { far.min() }) else panic("it's full")
  _ = @stored.swap_remove(oldest)
  @sweep()
}

// How many of the stored steps are within `short_chain` of their starts.
pub fn Model.near_count(self) -> Int { @stored.count(id => @depth(id) <= @budget.short_chain) }

pub fn Model.has_only_near_steps(self, task: Int) -> Bool {
  @reached([@tasks[task].line]).all(id => @depth(id) <= @budget.short_chain)
}

// How far down its chain an event is, without the attempts between the first and the present one.
fn Model.depth(self, id: Int) -> Int {
  var depth = 0, next: Int? = id
  while next is some(at) {
    depth += 1
    event = @events[at]
    next = if event.kind is :retried(retry) { retry.first_attempt.last } else { event.before.last }
  }

  depth
}

fn Event.shown_before(self) -> Line {
  if @is_folded and @kind is :retried(retry) { retry.first_attempt } else { @before }
}

fn Model.sweep(edit self) { @stored = @reached(@tasks.map(task => task.line)) }

// The stored events that these lines lead to.
fn Model.reached(self, from: [Line]) -> Set<Int> {
  var reached = Set<Int>(), lines = copy from
  while lines.pop() is some(line) {
    id = line.last else continue
    if reached.has(id) or not @stored.has(id) { continue }
    reached.add(id)
    lines.push(@events[id].shown_before())
    if @events[id].kind is :joined(branch) { lines.push(branch) }
  }

  reached
}

// Counts the events from `newest` back to `end`, which isn't included. For a fold, `chain` has the
// operations that were open at its retries.
fn Model.between(self, newest: Int?, end: Int?, chain: List<Int>? = none) -> Gap {
  var gap = Gap { steps: 0, retries: 0 }, next = newest
  while next != end {
    event = @events[next else panic("the end isn't on this line")]
    gap.steps += 1
    if event.kind is :joined(_) { gap.joins += 1 }
    if event.kind is :retried(retry) {
      if chain is some(open) and retry.open != open {
        expect retry.open.first_items(open.size) == open  // It never hides an outer retry.
        gap.inner_retries += 1
      } else {
        gap.retries += 1
      }
    }

    next = event.before.last
  }

  gap
}

fn Model.count(self, chain: Chain) -> Int {
  var retries = 0, next = chain
  while next is :last_retry(at) and @events[at].kind is :retried(retry) {
    retries += 1
    next = retry.previous
  }

  :begun(count) = next else panic("a chain has only retries")
  count + retries
}

pub fn Model.backtrace(self, task: Int) -> Backtrace<Int> {
  var tips: List<(Line, Stack<Int>)> = [
    (@tasks[task].line, Stack { frames: @tasks[task].stack.reversed() }),
  ]
  var branches = List<Branch<Int>>(), listed = Map<Int, Position>()
  while branches.size < tips.size {
    (line, tip_stack) = tips[branches.size]
    var branch = Branch<Int> { request: line.request, stack: tip_stack, steps: [], end: :start }
    var next = line.last
    while next is some(id) {
      if listed.get(id) is some(position) {
        branch.end = :shared(position)
        break
      }

      if not @stored.has(id) {
        branch.end = :cut(@between(id, none))
        break
      }

      listed[id] = Position { branch: branches.size, step: branch.steps.size }
      event = @events[id]
      frames = copy event.stack.reversed().first_items(@budget.frames)
      stack = Stack { frames, cut: event.stack.size - frames.size }
      match event.kind {
        :scheduled(via) => branch.steps.push(:scheduled(via, stack))
        :retried(retry) => branch.steps.push(match retry.open.last() {
          some(name) => :retried_operation(name, retry.via, @count(:last_retry(id)), stack)
          none => :retried(retry.via, @count(:last_retry(id)), stack)
        })
        :joined(other) => {
          branch.steps.push(:joined(tips.size))
          tips.push((other, stack))
        }
      }

      next = event.shown_before().last
      if next != event.before.last and event.kind is :retried(retry) {
        branch.steps.push(:folded(@between(event.before.last, next, retry.open)))
      }
    }

    branches.push(branch)
  }

  Backtrace { branches }
}
