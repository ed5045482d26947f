// Runs many tasks' work in any order, and checks every task's backtrace after every action,
// against both the plain version and the record of what happened.

import random
import ../backtrace { Via }
import ../stitcher {
  Budget, CountOutOfRange, EmptyStack, Finished, NotOpen, Stitcher, Task, TooManyOperations,
}
import ./calls { Call, Caller, Refusal }
import ./model { Model }
import ./record { Record }

type Small = Int where 0 <= it <= 4

// There are a few more names than a task can have open.
type Name = Int where 0 <= it < 12

// A count is set to any number, or to one that's near the count that the task has.
type NewCount = exactly(Int) | nearby(Offset)
type Offset = Int where -2 <= it <= 2

// Each u8 picks one of the unfinished tasks, or for `use_finished`, one of the others.
type Action =
  | start
  | enter(u8)
  | leave(u8)
  | unwind(u8, Small)
  | schedule(u8, Via)
  | retry(u8, Via, Caller)
  | begin_retries(u8)
  | set_count(u8, NewCount)
  | open(u8, Name)
  | close(u8, Name)
  | close_all(u8)
  | join(u8, u8)
  | finish(u8)
  | finish_all(u8)
  | use_finished(u8)

// The stitcher under test, and its tasks' handles. Those in `tasks` are unfinished, oldest first.
data Real { stitcher: Stitcher<Int>, tasks: List<Task> = [], finished: List<Task> = [] }

// Makes the call, or says why it's refused.
fn Real.apply(edit self, call: Call) -> Refusal? {
  match call {
    :start(request) => @tasks.push(@stitcher.start(request))
    :enter(at, frame) => @stitcher.enter(@tasks[at], frame)
    :leave(at) => @stitcher.leave(@tasks[at]) catch EmptyStack(_) { return :empty_stack }
    :unwind(at, depth) => @stitcher.unwind(@tasks[at], depth)
    :schedule(at, via) => @tasks.push(@stitcher.schedule(@tasks[at], via))
    :retry(at, via, :ordinary) => @tasks.push(@stitcher.retry(@tasks[at], via))
    :retry(at, via, :supervisor) => @tasks.push(@stitcher.retry_as_supervisor(@tasks[at], via))
    :begin_retries(at) => @stitcher.begin_retries(@tasks[at])
    :set_count(at, count) => @stitcher.set_retry_count(@tasks[at], count) catch CountOutOfRange(_) {
      return :count_out_of_range
    }
    :open(at, name) => @stitcher.open_operation(@tasks[at], name) catch TooManyOperations(_) {
      return :too_many_operations
    }
    :close(at, name) => @stitcher.close_operation(@tasks[at], name) catch NotOpen(_) {
      return :not_open
    }
    :close_all(at) => @stitcher.close_all_operations(@tasks[at])
    :join(branch, into) => @stitcher.join(@tasks[branch], into: @tasks[into])
    :finish(at) => {
      @stitcher.finish(@tasks[at])
      @finished.push(@tasks.remove(at))
    }
  }

  none
}

// The plain version isn't told of these calls, so the next check finds anything that they changed.
fn Real.expect_refused(edit self, finished: Task, unfinished: Task, number: Int) {
  expect @stitcher.enter(finished, number) fails Finished {}
  expect @stitcher.leave(finished) fails Finished {}
  expect @stitcher.unwind(finished, 0) fails Finished {}
  expect @stitcher.schedule(finished, :queue) fails Finished {}
  expect @stitcher.retry(finished, :timer) fails Finished {}
  expect @stitcher.retry_as_supervisor(finished, :timer) fails Finished {}
  expect @stitcher.begin_retries(finished) fails Finished {}
  expect @stitcher.set_retry_count(finished, number) fails Finished {}
  expect @stitcher.open_operation(finished, 0) fails Finished {}
  expect @stitcher.close_operation(finished, 0) fails Finished {}
  expect @stitcher.close_all_operations(finished) fails Finished {}
  expect @stitcher.retry_counts(finished) fails Finished {}
  expect @stitcher.join(finished, into: unfinished) fails Finished {}
  expect @stitcher.join(unfinished, into: finished) fails Finished {}
  expect @stitcher.finish(finished) fails Finished {}
  expect @stitcher.backtrace(finished) fails Finished {}
}

fn Real.is_uncut(self, task: Task) -> Bool {
  @stitcher.backtrace(task).branches.all(branch => branch.end is not :cut(_))
}

// Each action has a number of its own, which it gives to any request or frame that it makes.
data World { real: Real, model: Model, record: Record = Record {}, action_number: Int = 0 }

fn World.new(budget: Budget) -> World {
  World { real: Real { stitcher: Stitcher.new(budget) }, model: Model { budget } }
}

fn World.pick(self, choice: u8) -> Int { Int(choice) % @real.tasks.size }

// Turns an action into calls on the tasks that it picks.
fn World.apply(edit self, action: Action) {
  if @real.tasks.is_empty() and action != :start { @apply(:start) }
  @action_number += 1
  match action {
    :start => @make(:start(@action_number))
    :enter(choice) => @make(:enter(@pick(choice), @action_number))
    :leave(choice) => @make(:leave(@pick(choice)))
    :unwind(choice, depth) => @make(:unwind(@pick(choice), depth))
    :schedule(choice, via) => @make(:schedule(@pick(choice), via))
    :retry(choice, via, caller) => @make(:retry(@pick(choice), via, caller))
    :begin_retries(choice) => @make(:begin_retries(@pick(choice)))
    :set_count(choice, :exactly(count)) => @make(:set_count(@pick(choice), count))
    :set_count(choice, :nearby(offset)) => {
      at = @pick(choice)
      @make(:set_count(at, @record.tasks[at].innermost_count() + offset))
    }
    :open(choice, name) => @make(:open(@pick(choice), name))
    :close(choice, name) => @make(:close(@pick(choice), name))
    :close_all(choice) => @make(:close_all(@pick(choice)))
    :join(branch, into) => @make(:join(@pick(branch), @pick(into)))
    :finish(choice) => @make(:finish(@pick(choice)))
    :finish_all(choice) => while not @real.tasks.is_empty() { @run(:finish(choice)) }
    :use_finished(choice) => if not @real.finished.is_empty() {
      finished = @real.finished[Int(choice) % @real.finished.size]
      @real.expect_refused(finished, @real.tasks[@pick(choice)], @action_number)
    }
  }
}

fn World.make(edit self, call: Call) {
  refusal = @model.apply(call)
  expect @real.apply(call) == refusal
  if refusal is none { @record.apply(call) }
  if call is :retry(_, _, _) {
    newest = @real.tasks.size - 1
    @record.tasks[newest].expect_just_retried(@real.stitcher.backtrace(@real.tasks[newest]))
  }
}

fn World.check(self) {
  stitcher = @real.stitcher
  expect stitcher.unfinished() == @real.tasks
  expect stitcher.fragment_count() == @model.stored.size
  expect stitcher.fragment_count() <= @model.budget.fragments
  for task in @real.finished { expect stitcher.depth(task) fails Finished {} }
  for at, task in @real.tasks {
    trace = stitcher.backtrace(task)
    counts = stitcher.retry_counts(task)
    @record.tasks[at].expect_true(trace, counts)
    expect stitcher.depth(task) == @model.tasks[at].stack.size
    expect counts == @model.retry_counts(at)
    expect trace == @model.backtrace(at)
  }
}

// The tasks that a full budget mustn't cost anything, whichever step the action chooses to cut.
// That leaves out one that's about to be joined, since the branch may bring a cut with it.
fn World.spared(self, action: Action) -> List<Task> {
  fragments = @model.budget.fragments
  if @model.stored.size < fragments or 100 * @model.near_count() > 99 * fragments { return [] }

  var spared = List<Task>()
  for at, task in @real.tasks {
    if action is :join(_, into) and @pick(into) == at { continue }
    if @model.has_only_near_steps(at) and @real.is_uncut(task) { spared.push(task) }
  }

  spared
}

fn World.run(edit self, action: Action) {
  spared = @spared(action)
  @apply(action)
  for task in spared { expect @real.finished.has(task) or @real.is_uncut(task) }
  @check()
}

fn World.finish_all(edit self) {
  @run(:finish_all(0))
  expect @real.stitcher.fragment_count() == 0
}

test "generated work agrees with the plain version" (
  actions: List<Action>,
  fragments: u8,
  frames: Small,
  short_chain: Small,
) {
  var world = World.new(Budget { fragments: Int(fragments) + 1, frames, short_chain })
  for action in actions { world.run(action) }
  world.finish_all()
}

// With few tasks alive, chains grow long, and their retries and joins run into each other.
fn busy_action(edit rng: random.Rng, task_count: Int) -> Action {
  (task, other) = (u8(rng.below(8)), u8(rng.below(8)))
  via = Via.all[rng.below(3)]
  if task_count > 5 { return :finish(u8(rng.below(3))) }
  match rng.below(43) {
    0 => :start
    1..=2 => :begin_retries(task)
    3..=4 => :finish(task)
    5..=7 => :leave(task)
    8..=12 => :join(task, other)
    13..=20 => :enter(task)
    21..=30 => :schedule(task, via)
    31 => :unwind(task, rng.below(3))
    32 => :use_finished(u8(rng.below(256)))
    33 => :close_all(task)
    else => :retry(task, via, Caller.all[rng.below(2)])
  }
}

// Most of the work is done by the newest task, so that inner chains are folded within outer ones.
fn nested_action(edit rng: random.Rng, task_count: Int, names: Int) -> Action {
  if task_count is not 1..=5 { return busy_action(edit rng, task_count) }
  (newest, name) = (u8(task_count - 1), rng.below(names))
  match rng.below(12) {
    0..=1 => :open(newest, name)
    2 => :close(newest, name)
    3..=8 => :retry(newest, :timer, Caller.all[rng.below(2)])
    else => busy_action(edit rng, task_count)
  }
}

// Half of the counts that are set are the ones that the tasks have, so that chains still grow long.
fn redelivered_action(edit rng: random.Rng, task_count: Int) -> Action {
  if task_count == 0 or rng.below(5) > 0 { return nested_action(edit rng, task_count, names: 3) }
  task = u8(if rng.below(3) > 0 { task_count - 1 } else { rng.below(8) })
  :set_count(task, match rng.below(8) {
    0 => :exactly(rng.below(100))
    1 => :exactly([-1, 0, 999_999_999, 1_000_000_000, 1_000_000_001][rng.below(5)])
    2..=3 => :nearby(rng.below(5) - 2)
    else => :nearby(0)
  })
}

type Load = busy | nested | redelivered

fn run_long(seed: u32, load: Load) {
  for fragments in [1, 5, 20, 1000] {
    var rng = random.new(seed)
    var world = World.new(Budget { fragments, frames: 2, short_chain: rng.below(12) })

    // A nested load begins by opening each of its names.
    names = if load is :nested { [2, 3, 12][rng.below(3)] } else { 0 }
    for name in 0..names { world.run(:open(0, name)) }

    for _ in 0..210 {
      action = match load {
        :busy => busy_action(edit rng, world.real.tasks.size)
        :nested => nested_action(edit rng, world.real.tasks.size, names)
        :redelivered => redelivered_action(edit rng, world.real.tasks.size)
      }

      world.run(action)
    }

    world.finish_all()
  }
}

test "long runs agree with the plain version, whether or not they fill the budget" (seed: u32) {
  set_time_limit(120s)
  run_long(seed, :busy)
}

test "long runs of retries within retries agree with the plain version" (seed: u32) {
  set_time_limit(120s)
  run_long(seed, :nested)
}

test "long runs that set their counts agree with the plain version" (seed: u32) {
  set_time_limit(120s)
  run_long(seed, :redelivered)
}
