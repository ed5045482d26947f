// Runs many tasks' work in any order, and checks every task's backtrace after every action.

import random
import ../backtrace { Backtrace, Gap, Stack, Step, Via }
import ../stitcher {
  Budget, CountOutOfRange, EmptyStack, Finished, NotOpen, Stitcher, Task, TooManyOperations,
}
import ./model { Model }

type Caller = ordinary | supervisor

// There are a few more names than a task can have open.
type Name = Int where 0 <= it < 12

// A count is set to any number, or to one that's near the count that the task has.
type NewCount = exactly(Int) | nearby(Offset)
type Offset = Int where -2 <= it <= 2

// Each u8 picks one of the unfinished tasks, or for `use_finished`, one of the others.
type Action =
  | start
  | enter(u8)
  | leave(u8)
  | unwind(u8, Small)
  | schedule(u8, Via)
  | retry(u8, Via, Caller)
  | begin_retries(u8)
  | set_count(u8, NewCount)
  | open(u8, Name)
  | close(u8, Name)
  | close_all(u8)
  | join(u8, u8)
  | finish(u8)
  | finish_all(u8)
  | use_finished(u8)

// What really led to a task. It knows nothing of fragments, folds or budgets. Every frame and every
// request has a different number, so one that's in the wrong backtrace can't pass for another. A
// frame is related only once a step that led to the task has captured it. `bases` has each count
// that a related chain began from.
data Truth {
  handle: Task,
  related: Set<Int>,
  length: Gap,
  counts: List<Int>,
  bases: Set<Int> = Set.of([0]),
}

data World {
  real: Stitcher<Int>,
  model: Model,
  tasks: List<Truth> = [],
  finished: List<Task> = [],
  next_number: Int = 0,
}

fn World.new(budget: Budget) -> World {
  World { real: Stitcher.new(budget), model: Model { budget } }
}

fn World.pick(self, choice: u8) -> Int { Int(choice) % @tasks.size }

fn World.apply(edit self, action: Action) {
  if @tasks.is_empty() and action != :start { @apply(:start) }
  @next_number += 1
  match action {
    :start => {
      handle = @real.start(@next_number)
      @model.start(@next_number)
      length = Gap { steps: 0, retries: 0 }
      @tasks.push(Truth { handle, related: Set.of([@next_number]), length, counts: [0] })
    }
    :enter(choice) => {
      at = @pick(choice)
      @real.enter(@tasks[at].handle, @next_number)
      @model.tasks[at].stack.push(@next_number)
    }
    :leave(choice) => {
      at = @pick(choice)
      if @model.tasks[at].stack.pop() is not none {
        @real.leave(@tasks[at].handle)
      } else {
        expect @real.leave(@tasks[at].handle) fails EmptyStack {}
      }
    }
    :unwind(choice, depth) => {
      at = @pick(choice)
      @real.unwind(@tasks[at].handle, depth)
      while @model.tasks[at].stack.size > depth { _ = @model.tasks[at].stack.pop() }
    }
    :schedule(choice, via) => {
      at = @pick(choice)
      var child = Truth { ..@tasks[at], handle: @real.schedule(@tasks[at].handle, via) }
      @model.schedule(at, via)
      child.related.extend(@model.tasks[at].stack)
      child.length.steps += 1
      @tasks.push(child)
    }
    :retry(choice, via, caller) => {
      at = @pick(choice)
      handle = match caller {
        :ordinary => @real.retry(@tasks[at].handle, via)
        :supervisor => @real.retry_as_supervisor(@tasks[at].handle, via)
      }

      match caller {
        :ordinary => @model.retry(at, via)
        :supervisor => @model.retry_as_supervisor(at, via)
      }

      var child = Truth { ..@tasks[at], handle }
      child.related.extend(@model.tasks[at].stack)
      child.length.steps += 1
      child.length.retries += 1
      child.counts[child.counts.size - 1] += 1
      newest = @real.backtrace(child.handle).own().steps[0]
      expect retry_number(newest) == child.counts.last()
      if caller is :supervisor { @tasks[at] = Truth { ..child, handle: @tasks[at].handle } }
      @tasks.push(child)
    }
    :begin_retries(choice) => {
      at = @pick(choice)
      @real.begin_retries(@tasks[at].handle)
      @model.tasks[at].begin_retries()
      @tasks[at].counts[@tasks[at].counts.size - 1] = 0
    }
    :set_count(choice, new_count) => {
      at = @pick(choice)
      innermost = @tasks[at].counts.size - 1
      count = match new_count {
        :exactly(number) => number
        :nearby(offset) => @tasks[at].counts[innermost] + offset
      }

      if @model.set_retry_count(at, count) {
        @real.set_retry_count(@tasks[at].handle, count)
        if count != @tasks[at].counts[innermost] { @tasks[at].bases.add(count) }
        @tasks[at].counts[innermost] = count
      } else {
        expect @real.set_retry_count(@tasks[at].handle, count) fails CountOutOfRange {}
      }
    }
    :open(choice, name) => {
      at = @pick(choice)
      if @model.tasks[at].open_operation(name) {
        @real.open_operation(@tasks[at].handle, name)
        @tasks[at].counts.push(0)
        @tasks[at].counts.truncate(@model.tasks[at].open.size + 1)
      } else {
        expect @real.open_operation(@tasks[at].handle, name) fails TooManyOperations {}
      }
    }
    :close(choice, name) => {
      at = @pick(choice)
      if @model.tasks[at].close_operation(name) {
        @real.close_operation(@tasks[at].handle, name)
        @tasks[at].counts.truncate(@model.tasks[at].open.size + 1)
      } else {
        expect @real.close_operation(@tasks[at].handle, name) fails NotOpen {}
      }
    }
    :close_all(choice) => {
      at = @pick(choice)
      @real.close_all_operations(@tasks[at].handle)
      @model.tasks[at].close_all_operations()
      @tasks[at].counts.truncate(1)
    }
    :join(first, second) => {
      (branch, into) = (@pick(first), @pick(second))
      @real.join(@tasks[branch].handle, into: @tasks[into].handle)
      @model.join(branch, into)
      @tasks[into].related = @tasks[into].related.union(@tasks[branch].related)
      @tasks[into].related.extend(@model.tasks[branch].stack)
      @tasks[into].bases = @tasks[into].bases.union(@tasks[branch].bases)
      @tasks[into].length.steps += 1
      @tasks[into].length.joins += 1
    }
    :finish(choice) => {
      at = @pick(choice)
      handle = @tasks.remove(at).handle
      @real.finish(handle)
      @model.finish(at)
      @finished.push(handle)
    }
    :finish_all(choice) => while not @tasks.is_empty() { @run(:finish(choice)) }
    :use_finished(choice) => if not @finished.is_empty() {
      @expect_refused(@finished[Int(choice) % @finished.size], @tasks[@pick(choice)].handle)
    }
  }
}

// The plain version isn't told of these calls, so the next check finds anything that they changed.
fn World.expect_refused(edit self, finished: Task, unfinished: Task) {
  expect @real.enter(finished, @next_number) fails Finished {}
  expect @real.leave(finished) fails Finished {}
  expect @real.unwind(finished, 0) fails Finished {}
  expect @real.schedule(finished, :queue) fails Finished {}
  expect @real.retry(finished, :timer) fails Finished {}
  expect @real.retry_as_supervisor(finished, :timer) fails Finished {}
  expect @real.begin_retries(finished) fails Finished {}
  expect @real.set_retry_count(finished, @next_number) fails Finished {}
  expect @real.open_operation(finished, 0) fails Finished {}
  expect @real.close_operation(finished, 0) fails Finished {}
  expect @real.close_all_operations(finished) fails Finished {}
  expect @real.retry_counts(finished) fails Finished {}
  expect @real.join(finished, into: unfinished) fails Finished {}
  expect @real.join(unfinished, into: finished) fails Finished {}
  expect @real.finish(finished) fails Finished {}
  expect @real.backtrace(finished) fails Finished {}
}

// Every request and frame that a backtrace names, apart from the task's present stack.
fn mentioned(trace: Backtrace<Int>) -> List<Int> {
  var numbers = List<Int>()
  for at, branch in trace.branches {
    numbers.push(branch.request)
    if at > 0 { numbers.extend(branch.stack.frames) }
    for step in branch.steps {
      if step is :scheduled(_, stack) | :retried(_, _, stack) | :retried_operation(_, _, _, stack) {
        numbers.extend(stack.frames)
      }
    }
  }

  numbers
}

// The steps of the task's own branch that are either listed or marked as missing.
fn accounted_for(trace: Backtrace<Int>) -> Gap {
  var parts = trace.own().steps.map(step => match step {
    :scheduled(_, _) => Gap { steps: 1, retries: 0 }
    :joined(_) => Gap { steps: 1, retries: 0, joins: 1 }
    :retried(_, _, _) | :retried_operation(_, _, _, _) => Gap { steps: 1, retries: 1 }
    :folded(gap) => Gap { ..gap, retries: gap.retries + gap.inner_retries }
  })

  if trace.own().end is :cut(gap) { parts.push(gap) }
  Gap {
    steps: parts.sum(part => part.steps),
    retries: parts.sum(part => part.retries),
    joins: parts.sum(part => part.joins),
  }
}

fn retry_number(step: Step<Int>) -> Int? {
  if step is :retried(_, number, _) | :retried_operation(_, _, number, _) { number } else { none }
}

// A fold that leads up to a retry has all the retries with lower numbers, down to its chain's base.
fn expect_exact_folds(steps: [Step<Int>], bases: Set<Int>) {
  for at, step in steps {
    if step is :folded(gap) {
      expect retry_number(steps[at - 1]) is some(number) and bases.has(number - 1 - gap.retries)
    }
  }
}

fn World.check(self) {
  expect @real.unfinished() == @tasks.map(task => task.handle)
  expect @real.fragment_count() == @model.stored.size
  expect @real.fragment_count() <= @model.budget.fragments
  for handle in @finished { expect @real.depth(handle) fails Finished {} }
  for at, task in @tasks {
    expect @real.depth(task.handle) == @model.tasks[at].stack.size
    counts = @real.retry_counts(task.handle)
    expect counts == @model.retry_counts(at)
    expect [counts.unnamed] + counts.operations.map(open => open.count) == task.counts
    trace = @real.backtrace(task.handle)
    expect trace.own().stack.frames == @model.tasks[at].stack.reversed()
    expect mentioned(trace).all(number => task.related.has(number))
    expect accounted_for(trace) == task.length
    for branch in trace.branches { expect_exact_folds(branch.steps, task.bases) }
    expect trace == @model.backtrace(at)
  }
}

fn World.is_uncut(self, handle: Task) -> Bool {
  @real.backtrace(handle).branches.all(branch => branch.end is not :cut(_))
}

// The tasks that a full budget mustn't cost anything, whichever step the action chooses to cut.
// That leaves out one that's about to be joined, since the branch may bring a cut with it.
fn World.spared(self, action: Action) -> List<Task> {
  fragments = @model.budget.fragments
  if @model.stored.size < fragments or 100 * @model.near_count() > 99 * fragments { return [] }

  var spared = List<Task>()
  for at, task in @tasks {
    if action is :join(_, into) and @pick(into) == at { continue }
    if @model.has_only_near_steps(at) and @is_uncut(task.handle) { spared.push(task.handle) }
  }

  spared
}

fn World.run(edit self, action: Action) {
  spared = @spared(action)
  @apply(action)
  for handle in spared { expect @finished.has(handle) or @is_uncut(handle) }
  @check()
}

fn World.finish_all(edit self) {
  @run(:finish_all(0))
  expect @real.fragment_count() == 0
}

type Small = Int where 0 <= it <= 4

test "generated work agrees with the plain version" (
  actions: List<Action>,
  fragments: u8,
  frames: Small,
  short_chain: Small,
) {
  var world = World.new(Budget { fragments: Int(fragments) + 1, frames, short_chain })
  for action in actions { world.run(action) }
  world.finish_all()
}

// With few tasks alive, chains grow long, and their retries and joins run into each other.
fn busy_action(edit rng: random.Rng, task_count: Int) -> Action {
  (task, other) = (u8(rng.below(8)), u8(rng.below(8)))
  via = Via.all[rng.below(3)]
  if task_count > 5 { return :finish(u8(rng.below(3))) }
  match rng.below(43) {
    0 => :start
    1..=2 => :begin_retries(task)
    3..=4 => :finish(task)
    5..=7 => :leave(task)
    8..=12 => :join(task, other)
    13..=20 => :enter(task)
    21..=30 => :schedule(task, via)
    31 => :unwind(task, rng.below(3))
    32 => :use_finished(u8(rng.below(256)))
    33 => :close_all(task)
    else => :retry(task, via, Caller.all[rng.below(2)])
  }
}

// Most of the work is done by the newest task, so that inner chains are folded within outer ones.
fn nested_action(edit rng: random.Rng, task_count: Int, names: Int) -> Action {
  if task_count is not 1..=5 { return busy_action(edit rng, task_count) }
  (newest, name) = (u8(task_count - 1), rng.below(names))
  match rng.below(12) {
    0..=1 => :open(newest, name)
    2 => :close(newest, name)
    3..=8 => :retry(newest, :timer, Caller.all[rng.below(2)])
    else => busy_action(edit rng, task_count)
  }
}

// Half of the counts that are set are the ones that the tasks have, so that chains still grow long.
fn redelivered_action(edit rng: random.Rng, task_count: Int) -> Action {
  if task_count == 0 or rng.below(5) > 0 { return nested_action(edit rng, task_count, names: 3) }
  task = u8(if rng.below(3) > 0 { task_count - 1 } else { rng.below(8) })
  :set_count(task, match rng.below(8) {
    0 => :exactly(rng.below(100))
    1 => :exactly([-1, 0, 999_999_999, 1_000_000_000, 1_000_000_001][rng.below(5)])
    2..=3 => :nearby(rng.below(5) - 2)
    else => :nearby(0)
  })
}

type Load = busy | nested | redelivered

fn run_long(seed: u32, load: Load) {
  for fragments in [1, 5, 20, 1000] {
    var rng = random.new(seed)
    var world = World.new(Budget { fragments, frames: 2, short_chain: rng.below(12) })

    // A nested load begins by opening each of its names.
    names = if load is :nested { [2, 3, 12][rng.below(3)] } else { 0 }
    for name in 0..names { world.run(:open(0, name)) }

    for _ in 0..210 {
      action = match load {
        :busy => busy_action(edit rng, world.tasks.size)
        :nested => nested_action(edit rng, world.tasks.size, names)
        :redelivered => redelivered_action(edit rng, world.tasks.size)
      }

      world.run(action)
    }

    world.finish_all()
  }
}

test "long runs agree with the plain version, whether or not they fill the budget" (seed: u32) {
  set_time_limit(120s)
  run_long(seed, :busy)
}

test "long runs of retries within retries agree with the plain version" (seed: u32) {
  set_time_limit(120s)
  run_long(seed, :nested)
}

test "long runs that set their counts agree with the plain version" (seed: u32) {
  set_time_limit(120s)
  run_long(seed, :redelivered)
}
