// Runs long loads through the built package, checks what's left of them, and prints their times.

import backtrace { Gap, Stack, Step }
import random
import stitcher { Budget, Stitcher, Task }
import ./steps { run_task }

data WrongAnswer { what: Text }

// How many functions a task enters before it hands its work on.
const stack_depth = 4

fn check(is_right: Bool, what: Str) {
  if not is_right { fail WrongAnswer { what } }
}

fn report(name: Str, steps: Int, start: MonotonicTime) {
  time = Clock.monotonic() - start
  each_ns = time.float_seconds() * 1e9 / F64(steps)
  Console.print("{name}: {steps.with_commas()} steps in {time}, {each_ns.to_fixed(1)} ns each")
}

// Each payment forks, joins and settles, while a thousand others wait between steps.
fn payments(count: Int) {
  var stitcher = Stitcher<u32>.new(), waiting = Deque<(Task, Task)>()
  start = Clock.monotonic()
  for request in 0..count + 1000 {
    if request < count {
      task = run_task(edit stitcher, stitcher.start(request), stack_depth)
      waiting.push_back((task, stitcher.schedule(task, :queue)))
    }

    if request >= 1000 and waiting.pop_front() is some((task, side)) {
      reply = run_task(edit stitcher, side, stack_depth)
      stitcher.join(reply, into: task)
      stitcher.finish(reply)
      stitcher.finish(run_task(edit stitcher, task, stack_depth))
    }
  }

  report("payments", count * 5, start)
  check(stitcher.fragment_count() == 0, "fragments were left after the last payment")
}

fn retries(count: Int) {
  var stitcher = Stitcher<u32>.new(), task = stitcher.start(1)
  start = Clock.monotonic()
  for _ in 0..count {
    task = run_task(
      edit stitcher,
      run_task(edit stitcher, task, stack_depth),
      stack_depth,
      is_retry: true,
    )
  }

  report("retries", count * 2, start)

  steps = stitcher.backtrace(task).own().steps
  check(steps[0] is :retried(_, number, _) and number == count, "the count of retries")
  check(steps[3] == :folded(Gap { steps: 2 * (count - 2), retries: count - 2 }), "the fold")
  check(stitcher.fragment_count() == 4, "the retries took more than four fragments")
}

// One task makes every retry, and each attempt joins it when it fails.
fn supervised_retries(count: Int) {
  var stitcher = Stitcher<u32>.new()
  supervisor = stitcher.start(1)
  start = Clock.monotonic()
  for _ in 0..count {
    attempt = stitcher.retry_as_supervisor(supervisor, :timer)
    for frame in 0..stack_depth { stitcher.enter(attempt, u32(frame)) }
    stitcher.join(attempt, into: supervisor)
    stitcher.finish(attempt)
  }

  report("supervised retries", count * 2, start)

  steps = stitcher.backtrace(supervisor).own().steps
  check(steps[1] is :retried(_, number, _) and number == count, "the supervisor's count")
  gap = Gap { steps: 2 * (count - 2), retries: count - 2, joins: count - 2 }
  check(steps[4] == :folded(gap), "its fold")
  check(stitcher.fragment_count() == 4, "the supervised retries took more than four fragments")
}

// Every attempt sets the count that its message carries, and the last sets the highest that it may.
fn redeliveries(count: Int) {
  var stitcher = Stitcher<u32>.new(), task = stitcher.start(1)
  start = Clock.monotonic()
  for carried in 1_000_000_001 - count..=1_000_000_000 {
    stitcher.set_retry_count(task, carried)
    task = run_task(edit stitcher, task, stack_depth, is_retry: true)
  }

  report("redeliveries", count, start)

  steps = stitcher.backtrace(task).own().steps
  check(steps[0] is :retried(_, 1_000_000_001, _), "the count that was carried")
  check(steps[2] == :folded(Gap { steps: count - 2, retries: count - 2 }), "the redeliveries' fold")
  check(stitcher.fragment_count() == 2, "the redeliveries took more than two fragments")
}

// All 8 operations are open for the innermost retries. Every chain is retried `times` times, and
// each of its failed attempts has a whole chain within it.
fn fail_every_layer(edit stitcher: Stitcher<u32>, edit task: Task, depth: u32, times: Int) {
  decreases 8 - Int(depth)

  for _ in 0..times {
    if depth < 8 {
      stitcher.open_operation(task, depth)
      fail_every_layer(edit stitcher, edit task, depth + 1, times)
      stitcher.close_operation(task, depth)
    }

    task = run_task(edit stitcher, task, stack_depth, is_retry: true)
  }
}

fn nested_retries(times: Int) {
  var stitcher = Stitcher<u32>.new(), task = stitcher.start(1), inner_each = 0
  for depth in 1..=8 { inner_each += times.pow(depth) }
  start = Clock.monotonic()
  fail_every_layer(edit stitcher, edit task, 0, times)
  report("nested retries", times * (inner_each + 1), start)

  folded = times - 2
  gap = Gap {
    steps: folded * (inner_each + 1),
    retries: folded,
    inner_retries: folded * inner_each,
  }

  check(stitcher.backtrace(task).own().steps.has(:folded(gap)), "the outermost fold")
  check(stitcher.retry_counts(task).unnamed == times, "the outermost count")
  check(stitcher.fragment_count() == 1022, "the nested retries' fragments")
}

// A timer retries each payment once, and all of the attempts are unfinished at once.
fn sweep(count: Int) {
  var stitcher = Stitcher<u32>.new(Budget { fragments: count }), attempts = List<Task>()
  timer = stitcher.start(1)
  start = Clock.monotonic()
  for payment in 0..count {
    stitcher.enter(timer, u32(payment))
    attempts.push(stitcher.retry(timer, :timer))
    stitcher.leave(timer)
  }

  report("a sweep", count, start)

  for payment, attempt in attempts {
    own_retry: Step<u32> = :retried(:timer, 1, Stack { frames: [u32(payment)] })
    check(stitcher.backtrace(attempt).own().steps == [own_retry], "a payment's retry")
    stitcher.finish(attempt)
  }

  check(stitcher.fragment_count() == 0, "the timer kept fragments after its sweep")
}

// Nearly every step has to cut another, and then the whole budget is listed and freed at once.
fn runaway(count: Int, fragments: Int) {
  var stitcher = Stitcher<u32>.new(Budget { fragments }), task = stitcher.start(1)
  var start = Clock.monotonic()
  for _ in 0..count { task = run_task(edit stitcher, task, stack_depth) }
  report("a runaway chain", count, start)

  start = Clock.monotonic()
  trace = stitcher.backtrace(task)
  report("  its backtrace", fragments, start)
  check(trace.own().end == :cut(Gap { steps: count - fragments, retries: 0 }), "the cut")

  start = Clock.monotonic()
  stitcher.finish(task)
  report("  freeing it", fragments, start)
  check(stitcher.fragment_count() == 0, "fragments were left after the chain")
}

// All the branches are unfinished at once, and there are more of them than the budget can show.
fn wide_join(count: Int) {
  var stitcher = Stitcher<u32>.new(), branches = List<Task>()
  start = Clock.monotonic()
  batch = stitcher.start(0)
  for request in 1..=count {
    branches.push(run_task(edit stitcher, stitcher.start(request), stack_depth))
  }

  for branch in branches {
    stitcher.join(branch, into: batch)
    stitcher.finish(branch)
  }

  trace = stitcher.backtrace(batch)
  check(trace.render().contains("branch 1, request {count}\n"), "the last branch to arrive")
  report("a wide join", count * 2, start)
  check(trace.own().end is :cut(gap) and gap.steps + trace.branches.size - 1 == count, "the joins")
  check(trace.own().end is :cut(gap) and gap.joins == gap.steps, "the joins that were cut")
}

// The best of several tries, since the machine may be busy with other work. Each has to last many
// microseconds, or the clock could round it down to nothing.
fn listing_ns(stitcher: Stitcher<u32>, expected: [Task]) -> F64 {
  var best = F64.infinity()
  for _ in 0..10 {
    start = Clock.monotonic()
    for _ in 0..2000 {
      check(stitcher.unfinished() == expected, "the unfinished tasks")
    }

    best = min(best, (Clock.monotonic() - start).float_seconds() * 1e9 / 2000.0)
  }

  best
}

// They're listed about as fast as in a stitcher that has never had any more.
fn check_listing(name: Str, stitcher: Stitcher<u32>, expected: [Task]) {
  var quiet = Stitcher<u32>.new()
  as_many = List.filled_by(expected.size, request => quiet.start(request))
  (usual, time) = (listing_ns(quiet, as_many), listing_ns(stitcher, expected))
  Console.print("listing after {name}: {time.to_fixed(0)} ns, against {usual.to_fixed(0)} ns")
  check(time <= 5.0 * usual, "the time to list the tasks after {name}")
}

// Many tasks wait and finish between three that stay.
fn listing_after_burst(count: Int) {
  var stitcher = Stitcher<u32>.new()
  first = stitcher.start(0)
  burst = List.filled_by(count, request => stitcher.start(request))
  second = stitcher.start(1)
  for task in burst { stitcher.finish(task) }
  third = stitcher.start(2)
  check_listing("a burst", stitcher, [first, second, third])
}

// Each burst's tasks are made by any call and finish in any order, and any one of them stays.
fn listing_after_any_bursts(count: Int) {
  var stitcher = Stitcher<u32>.new(), rng = random.new(1)
  var staying: List<Task> = [stitcher.start(0)]
  for round in 0..6 {
    var burst = List.filled_by(count, request => match rng.below(4) {
      0 => stitcher.start(request)
      1 => stitcher.schedule(staying[round], :queue)
      2 => stitcher.retry(staying[round], :timer)
      else => stitcher.retry_as_supervisor(staying[round], :timer)
    })

    match round % 3 {
      0 => {}
      1 => burst.reverse()
      else => rng.shuffle(edit burst)
    }

    staying.push(burst.remove(rng.below(count)))
    for task in burst { stitcher.finish(task) }
    check_listing("mixed burst {round + 1}", stitcher, staying)
  }
}

fn main() {
  payments(2_000_000)
  retries(5_000_000)
  supervised_retries(5_000_000)
  redeliveries(10_000_000)
  nested_retries(6)
  sweep(1_000_000)
  runaway(10_000_000, Budget {}.fragments)
  runaway(10_000_000, 1_000_000)
  wide_join(1_000_000)
  listing_after_burst(1_000_000)
  listing_after_any_bursts(100_000)
}
