// The table of unfinished tasks. Slots are reused, and so are the buffers of open operations and of
// shallow stacks, so a steady turnover of tasks doesn't allocate.

import ./operations { Operation }

// Refers to a task. Each task has a serial number of its own, so a handle never finds a later task
// that took its slot. It would take centuries to run out of them.
pub type Task { index: Size, serial: Int }

pub Task is Equal

// The task has finished, so nothing is known about it.
pub data Finished {}

pub Finished is Shown {
  fn text(self) -> Text { "the task has already finished" }
}

// A stack that grows past this many frames is freed when its task finishes. If it were reused,
// every slot would in time be as large as the deepest stack.
const max_reused_depth = 64

// The stack has the outermost frame first. Only `push` may add to it.
pub data Entry<Frame: Plain, State: Plain> {
  state: State,
  stack: List<Frame> = [],
  has_been_deep: Bool = false,
  // The outermost is first. They aren't in `state`, so that a task with none needs no room for
  // them.
  operations: List<Operation<Frame>> = [],
}

pub fn Entry.push(edit self, frame: Frame) {
  if @stack.size == max_reused_depth { @has_been_deep = true }
  @stack.push(frame)
}

// The name of the innermost open operation.
pub fn Entry.operation(self) -> Frame? { @operations.last()?.name }

// A vacant slot has no serial number, and keeps its entry only for its buffers. `place` is where
// the slot is in the table's `order`.
type Slot<Frame: Plain, State: Plain> { serial: Int?, place: Size, entry: Entry<Frame, State> }

pub type Tasks<Frame: Plain, State: Plain> {
  slots: List<Slot<Frame, State>>,
  // Every slot's index. The first `used` have tasks, so those are found without passing the others.
  order: List<Size>,
  used: Size,
  next_serial: Int,
}
  claim every slot in @slots {
    if slot.serial is some(serial) { serial < @next_serial }
  }
  claim @order.size == @slots.size and @used == @slots.count(slot => slot.serial is not none)
  claim every place, index in @order { index < @slots.size and @slots[index].place == place }
  claim every index, slot in @slots { slot.place < @order.size and @order[slot.place] == index }
  // Every vacant slot is offered for reuse.
  claim every slot in @slots { (slot.serial is none) == (slot.place >= @used) }
  // So there are never more slots than there have been unfinished tasks at one time.
  claim every method except [get] { @room() == max((old self).room(), @size()) }
  claim every method except [get] {
    every task: Task {
      if (old self).has_finished(task) { @has_finished(task) }
    }
  }

pub fn Tasks.new() -> Tasks<Frame, State> {
  claim result.room() == 0

  Tasks { slots: [], order: [], used: 0, next_serial: 0 }
}

// Adds a task whose stack is empty, and that has no operation open.
pub fn Tasks.add(edit self, state: State) -> Task {
  claim @get(result) is some(added) and identical(added.state, state) and added.stack.is_empty()
  claim @get(result) is some(added) and added.operations.is_empty()
  claim (old self).get(result) is none and not (old self).has_finished(result)
  claim every other: Task {
    other == result or identical(@get(other), (old self).get(other))
  }

  (serial, place) = (@next_serial, @used)
  @next_serial += 1
  @used += 1

  index = @order.get(place) else {
    @order.push(@slots.size)
    @slots.push(Slot { serial, place, entry: Entry { state } })
    return Task { index: @slots.size - 1, serial }
  }

  edit slot = @slots[index]
  slot.serial = serial
  slot.entry.state = state
  slot.entry.stack.clear()
  slot.entry.operations.clear()
  Task { index, serial }
}

// Like `add`, but the new task starts with a copy of its caller's open operations.
pub fn Tasks.add_child(edit self, caller: Task, state: State) -> Task {
  require @get(caller) is not none
  claim @get(result) is some(added) and identical(added.state, state) and added.stack.is_empty()
  claim identical(@get(result)?.operations, (old self).get(caller)?.operations)
  claim (old self).get(result) is none and not (old self).has_finished(result)
  claim every other: Task {
    other == result or identical(@get(other), (old self).get(other))
  }

  child = @add(state)
  if @slots[caller.index].entry.operations.is_empty() { return child }
  @slots.edit_two(caller.index, child.index, (from, to) => {
    to.entry.operations.extend(from.entry.operations)
  })

  child
}

pub fn Tasks.get(self, task: Task) -> edit Entry<Frame, State>? {
  edit slot = try @slots.get(task.index)
  if slot.serial == task.serial { slot.entry } else { none }
}

// Removes a task, and returns the state that it had.
pub fn Tasks.remove(edit self, task: Task) -> State? {
  claim (result is not none) == ((old self).get(task) is not none)
  claim if result is not none { @has_finished(task) }
  claim every other: Task {
    other == task or identical(@get(other), (old self).get(other))
  }

  state = (try @get(task)).state
  edit slot = @slots[task.index]
  slot.serial = none
  if slot.entry.has_been_deep { slot.entry = Entry { state } }

  // It trades places with the last slot in use, and so is the next to be reused.
  @used -= 1
  place = replace(edit slot.place, @used)
  @slots[@order[@used]].place = place
  @order.swap(place, @used)
  state
}

// The unfinished tasks, oldest first.
pub fn Tasks.list(self) -> List<Task> {
  claim result.size == @size()
  claim every task: Task { result.has(task) == (@get(task) is not none) }

  var found = @order[..@used].map(index => Task {
    index,
    serial: @slots[index].serial else panic("the slot is in use"),
  })

  found.sort_by_int(task => task.serial)
  found
}

// The table has given out this handle's number, and the handle finds nothing now.
pub spec fn Tasks.has_finished(self, task: Task) -> Bool {
  task.serial < @next_serial and @get(task) is none
}

// How many tasks are unfinished.
pub spec fn Tasks.size(self) -> Int { @slots.count(slot => slot.serial is not none) }

// How many tasks it has memory for.
pub spec fn Tasks.room(self) -> Int { @slots.size }

// How many unfinished tasks have a state that passes the test.
pub spec fn Tasks.count(self, test: fn(State) -> Bool) -> Int {
  @slots.count(slot => slot.serial is not none and test(slot.entry.state))
}

pub proof fn has_a_task<Frame: Plain, State: Plain>(tasks: Tasks<Frame, State>) {
  require tasks.size() > 0
  claim any task: Task { tasks.get(task) is not none }

  if tasks.slots.find_where(slot => slot.serial is not none) is some(index) {
    is_a_task(tasks, Task { index, serial: tasks.slots[index].serial else 0 })
  }
}

proof fn is_a_task<Frame: Plain, State: Plain>(tasks: Tasks<Frame, State>, found: Task) {
  require tasks.get(found) is not none
  claim any task: Task { tasks.get(task) is not none }
}
