import system { FakeLog, FakeStdout }

test "the failed settlement's backtrace has both checks, and nothing of the other payments" {
  var stdout = FakeStdout.new()
  code = with Console = edit stdout, Log = FakeLog.new() { main() }
  expect code == 0
  expect stdout.out.utf8_lossy() == """
    The account is closed.
    request 4711
           at post_to_ledger
           at settle
      #0 joined by branch 1
      #1 joined by branch 2
      #2 scheduled by callback
           at accept_payment
      start of the request
    branch 1, request 4711
           at on_bank_reply
      #0 scheduled by callback
           at call_bank
      #1 retry 100,000 by timer
           at back_off
           at on_bank_reply
      #2 scheduled by callback
           at call_bank
      #3 retry 99,999 by timer
           at back_off
           at on_bank_reply
      #4 ... folded: 99,998 retries in 199,996 steps
      #5 scheduled by callback
           at call_bank
      #6 scheduled by queue
           at start_checks
           at accept_payment
      start of the request
    branch 2, request 4711
           at score_fraud
      #0 scheduled by queue
           at start_checks
           at accept_payment
      start of the request
    0 fragments are left.

    """
}
