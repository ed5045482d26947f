// The table of unfinished tasks. Slots are reused, and so are their stacks' buffers, so a steady
// turnover of tasks doesn't allocate.

// Refers to a task. Each task has a serial number of its own, so a handle never finds a later task
// that took its slot. It would take centuries to run out of them.
pub type Task { index: Size, serial: Int }

pub Task is Equal

// The task has finished, so nothing is known about it.
pub data Finished {}

pub Finished is Shown {
  fn text(self) -> Text { "the task has already finished" }
}

// The stack has the outermost frame first.
pub type Slot<Frame: Plain, State: Plain> { serial: Int?, pub state: State, pub stack: List<Frame> }

pub type Tasks<Frame: Plain, State: Plain> {
  slots: List<Slot<Frame, State>>,
  vacant: List<Size>,
  next_serial: Int,
}

pub fn Tasks.new() -> Tasks<Frame, State> { Tasks { slots: [], vacant: [], next_serial: 0 } }

// Adds a task whose stack is empty.
pub fn Tasks.add(edit self, state: State) -> Task {
  serial = @next_serial
  @next_serial += 1

  index = @vacant.pop() else {
    @slots.push(Slot { serial, state, stack: [] })
    return Task { index: @slots.size - 1, serial }
  }

  edit slot = @slots[index]
  slot.serial = serial
  slot.state = state
  slot.stack.clear()
  Task { index, serial }
}

pub fn Tasks.get(self, task: Task) -> edit Slot<Frame, State>? {
  edit slot = try @slots.get(task.index)
  if slot.serial == task.serial { slot } else { none }
}

// Removes a task, and returns the state that it had.
pub fn Tasks.remove(edit self, task: Task) -> State? {
  edit slot = try @get(task)
  slot.serial = none
  state = slot.state
  @vacant.push(task.index)
  state
}

// The unfinished tasks, oldest first.
pub fn Tasks.list(self) -> List<Task> {
  var found = List<Task>()
  for index, slot in @slots {
    if slot.serial is some(serial) { found.push(Task { index, serial }) }
  }

  found.sort_by_int(task => task.serial)
  found
}
