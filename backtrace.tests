import bytes { Bytes }
import codec
import json { Json }

type Frame = accept | send(Int)

test "every kind of step and mark is rendered" {
  empty = Stack<Frame> { frames: [] }
  trace = Backtrace<Frame> {
    branches: [
      Branch {
        request: 7,
        stack: Stack { frames: [:send(2), :accept] },
        steps: [
          :joined(1),
          :joined(2),
          :joined(3),
          :retried(:timer, 1001, Stack { frames: [:send(1)], cut: 1 }),
          :folded(Gap { steps: 2000, retries: 1000 }),
        ],
        end: :start,
      },
      Branch {
        request: 8,
        stack: empty,
        steps: [:scheduled(:queue, empty)],
        end: :cut(Gap { steps: 1, retries: 0 }),
      },
      Branch { request: 7, stack: empty, steps: [], end: :shared(Position { branch: 0, step: 3 }) },
      Branch { request: 8, stack: empty, steps: [], end: :shared(Position { branch: 1, step: 0 }) },
    ],
  }

  expect trace.render() == """
    request 7
           at send(2)
           at accept
      #0 joined by branch 1
      #1 joined by branch 2
      #2 joined by branch 3
      #3 retry 1,001 by timer
           at send(1)
           ... cut: 1 outer frame
      #4 ... folded: 1,000 retries in 2,000 steps
      start of the request
    branch 1, request 8
      #0 scheduled by queue
      ... cut to save space: 1 step
    branch 2, request 7
      continues at #3 of the task itself
    branch 3, request 8
      continues at #0 of branch 1

    """
}

// The text of a backtrace that has one branch, with no stack.
fn text_of(steps: [Step<Frame>], end: End) -> Text {
  branch = Branch { request: 1, stack: Stack<Frame> { frames: [] }, steps: copy steps, end }
  Backtrace { branches: [branch] }.render()
}

test "a step says how its work was handed on" {
  (via, word) = each((Via.queue, "queue"), (Via.timer, "timer"), (Via.callback, "callback"))
  empty = Stack<Frame> { frames: [] }
  expect text_of([:retried(via, 1, empty), :scheduled(via, empty)], :start) == """
    request 1
      #0 retry 1 by {word}
      #1 scheduled by {word}
      start of the request

    """
}

test "a fold and a cut both give their exact counts, however small" {
  (gap, words) = each(
    (Gap { steps: 1, retries: 0 }, "1 step"),
    (Gap { steps: 2, retries: 0 }, "2 steps"),
    (Gap { steps: 1, retries: 1 }, "1 retry in 1 step"),
    (Gap { steps: 2, retries: 1 }, "1 retry in 2 steps"),
    (Gap { steps: 2, retries: 2 }, "2 retries in 2 steps"),
    (Gap { steps: 3000, retries: 1000 }, "1,000 retries in 3,000 steps"),
    (Gap { steps: 1, retries: 0, joins: 1 }, "1 step, including 1 join"),
    (Gap { steps: 1001, retries: 1, joins: 1000 }, "1 retry in 1,001 steps, including 1,000 joins"),
  )

  expect text_of([:folded(gap)], :cut(gap)) == """
    request 1
      #0 ... folded: {words}
      ... cut to save space: {words}

    """
}

test "a named retry says what was retried, and from where" {
  (via, word) = each((Via.queue, "queue"), (Via.timer, "timer"), (Via.callback, "callback"))
  stack = Stack<Frame> { frames: [:accept], cut: 2 }
  expect text_of([:retried_operation(:send(4), via, 1001, stack)], :start) == """
    request 1
      #0 retry 1,001 of send(4) by {word}
           at accept
           ... cut: 2 outer frames
      start of the request

    """
}

test "a fold gives its inner retries apart from its own" {
  (gap, words) = each(
    (Gap { steps: 2, retries: 1, inner_retries: 1 }, "1 retry and 1 inner retry in 2 steps"),
    (Gap { steps: 3, retries: 2, inner_retries: 1 }, "2 retries and 1 inner retry in 3 steps"),
    (
      Gap { steps: 3000, retries: 1, inner_retries: 2000 },
      "1 retry and 2,000 inner retries in 3,000 steps",
    ),
  )

  expect text_of([:folded(gap)], :start) == """
    request 1
      #0 ... folded: {words}
      start of the request

    """
}

data Saved { trace: Backtrace<Int> }

Saved is Json, Bytes

test "a backtrace with no branch of its own is refused as it's read" {
  branch = `{"request":7,"stack":{"frames":[],"cut":0},"steps":[],"end":"start"}`
  expect json.decode<Saved>(`{"trace":{"branches":[` + branch + "]}}").trace.own().request == 7
  expect json.decode<Saved>(`{"trace":{"branches":[]}}`) fails
}

test "a backtrace that was saved before there were operations can still be read" {
  empty = Stack<Int> { frames: [] }
  steps: List<Step<Int>> = [
    :retried(:timer, 3, empty),
    :retried(:timer, 2, empty),
    :folded(Gap { steps: 1, retries: 1 }),
  ]

  as_json = `{"trace":{"branches":[{"request":7,"stack":{"frames":[],"cut":0},"steps":[`
    + `{"retried":["timer",3,{"frames":[],"cut":0}]},{"retried":["timer",2,{"frames":[],"cut":0}]},`
    + `{"folded":{"steps":1,"retries":1}}],"end":"start"}]}}`
  expect json.decode<Saved>(as_json).trace.own().steps == steps

  as_hex = "8193f4810607a104ae01241f1837019d823e4995db4000c0f4610763c33951c04a"
    + "b103823e4995db4000c33951c04ab102823e4995db4000c1f526820c46019d0101"
  expect codec.from_hex(as_hex) is some(encoded)
    and bytes.try_decode<Saved>(encoded) is some(saved)
    and saved.trace.own().steps == steps
}

// Both of its marks hid joins, but the version that saved it didn't count them.
test "a backtrace that was saved before marks counted joins is read with none" {
  empty = Stack<Int> { frames: [] }
  own = Branch<Int> {
    request: 7,
    stack: empty,
    steps: [
      :retried(:timer, 5, empty),
      :retried(:timer, 4, empty),
      :folded(Gap { steps: 9, retries: 3, inner_retries: 3, joins: 0 }),
    ],
    end: :cut(Gap { steps: 2, retries: 1, joins: 0 }),
  }

  as_json = `{"trace":{"branches":[{"request":7,"stack":{"frames":[],"cut":0},"steps":[`
    + `{"retried":["timer",5,{"frames":[],"cut":0}]},{"retried":["timer",4,{"frames":[],"cut":0}]},`
    + `{"folded":{"steps":9,"retries":3,"inner_retries":3}}],`
    + `"end":{"cut":{"steps":2,"retries":1,"inner_retries":0}}}]}}`
  expect json.decode<Saved>(as_json).trace.branches == [own]

  as_hex = "8193f4810607a104ae01241f1837019d823e4995db4000c195db830c46019dc9fd0102000763c33951c04a"
    + "b105823e4995db4000c33951c04ab104823e4995db4000c1f526830c46019dc9fd030903"
  expect codec.from_hex(as_hex) is some(encoded)
    and bytes.try_decode<Saved>(encoded) is some(saved)
    and saved.trace.branches == [own]
}

test "a mark's joins are saved with it" (fold: Gap, cut: Gap) {
  empty = Stack<Int> { frames: [] }
  own = Branch<Int> { request: 7, stack: empty, steps: [:folded(fold)], end: :cut(cut) }
  saved = Saved { trace: Backtrace { branches: [own] } }
  expect json.decode<Saved>(json.encode(saved)) == saved
  expect bytes.try_decode<Saved>(bytes.encode(saved)) == saved
}
