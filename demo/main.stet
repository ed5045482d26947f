// A small payment switch with an event loop. Each payment is checked for fraud and authorized side
// by side, and is settled once both have answered. One payment's bank keeps timing out, and its
// settlement then fails. Time is simulated, so timers and replies just go to the back of the queue.

import stitcher { Stitcher, Task }

type Frame =
  | accept_payment
  | start_checks
  | score_fraud
  | call_bank
  | on_bank_reply
  | back_off
  | settle
  | post_to_ledger

type Work = accept | check_fraud | authorize | hear_from_bank | settle

// Whatever goes in a queue carries its task with it.
data Job { work: Work, payment: Int, task: Task }

// The settlement is a task that waits, outside the queue, for both checks to join it.
data Payment {
  timeouts: Int,
  is_account_closed: Bool,
  settlement: Task? = none,
  checks_left: Int = 2,
}

data AccountClosed {}

data Switch { stitcher: Stitcher<Frame>, payments: Map<Int, Payment>, queue: Deque<Job> }

fn Switch.receive(edit self, number: Int, payment: Payment) {
  @payments[number] = payment
  @queue.push_back(Job { work: :accept, payment: number, task: @stitcher.start(number) })
}

fn Switch.run(edit self) {
  while @queue.pop_front() is some(job) {
    // A failure skips the calls of `leave`, so the stack still shows where it happened.
    @handle(job) catch AccountClosed(_) {
      Console.print("The account is closed.\n{@stitcher.backtrace(job.task).render().trim_end()}")
    }

    @stitcher.finish(job.task)
  }
}

fn Switch.handle(edit self, job: Job) {
  task = job.task
  edit payment = @payments.get(job.payment) else panic("every job is for a known payment")
  match job.work {
    :accept => {
      @stitcher.enter(task, :accept_payment)
      payment.settlement = @stitcher.schedule(task, :callback)
      @stitcher.enter(task, :start_checks)
      @queue.push_back(Job { ..job, work: :check_fraud, task: @stitcher.schedule(task, :queue) })
      @queue.push_back(Job { ..job, work: :authorize, task: @stitcher.schedule(task, :queue) })
    }
    :check_fraud => {
      @stitcher.enter(task, :score_fraud)
      @pass_check(job)
    }
    :authorize => {
      @stitcher.enter(task, :call_bank)
      reply = @stitcher.schedule(task, :callback)
      @queue.push_back(Job { ..job, work: :hear_from_bank, task: reply })
    }
    :hear_from_bank => {
      @stitcher.enter(task, :on_bank_reply)
      if payment.timeouts == 0 { return @pass_check(job) }
      payment.timeouts -= 1
      @stitcher.enter(task, :back_off)
      @queue.push_back(Job { ..job, work: :authorize, task: @stitcher.retry(task, :timer) })
    }
    :settle => {
      @stitcher.enter(task, :settle)
      @stitcher.enter(task, :post_to_ledger)
      if payment.is_account_closed { fail AccountClosed {} }
    }
  }
}

fn Switch.pass_check(edit self, job: Job) {
  edit payment = @payments.get(job.payment) else panic("every job is for a known payment")
  settlement = payment.settlement else panic("it was scheduled before the checks")
  @stitcher.join(job.task, into: settlement)
  payment.checks_left -= 1
  if payment.checks_left == 0 {
    @queue.push_back(Job { ..job, work: :settle, task: settlement })
  }
}

fn main() {
  var switch = Switch { stitcher: Stitcher.new(), payments: Map(), queue: Deque() }
  switch.receive(4710, Payment { timeouts: 2, is_account_closed: false })
  switch.receive(4711, Payment { timeouts: 100_000, is_account_closed: true })
  switch.receive(4712, Payment { timeouts: 0, is_account_closed: false })
  switch.run()
  Console.print("{switch.stitcher.fragment_count()} fragments are left.")
}
