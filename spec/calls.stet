// The terms in which a Stitcher's claims say what each call does. None of this is built.

part of stitcher

// How many tasks have this as their newest step.
spec fn holders<Frame: Plain>(tasks: Tasks<Frame, Past>, id: Id) -> Int {
  tasks.count(past => past.newest.id == id)
}

// What really led to a task, and the stack that it has. The claims of the calls define it.
// For a task that has finished, it's a request with no history.
spec fn Stitcher.truth(self, task: Task) -> Truth<Frame> {
  entry = @tasks.get(task) else return Truth { line: :start(0) }
  Truth {
    line: @history.journal.line(entry.state.newest),
    stack: WholeStack { frames: entry.stack },
    chain: true_chain(entry.state.chain),
    operations: entry.operations.map(open => TrueOperation {
      name: open.name,
      outer: true_chain(open.outer),
    }),
  }
}

spec fn true_chain(chain: Chain) -> TrueChain { TrueChain { base: chain.base, count: chain.count } }

// The number that the next event will have.
spec fn Stitcher.next_event(self) -> Int { @history.next_serial }

// Every other task is as it was, and none has started or finished.
spec fn Stitcher.changed_only(self, before: Stitcher<Frame>, changed: [Task]) -> Bool {
  every task: Task {
    changed.has(task)
      or (@is_unfinished(task) == before.is_unfinished(task)
        and identical(@truth(task), before.truth(task)))
  }
}

// The task is unfinished, and this is its truth.
spec fn Stitcher.has(self, task: Task, truth: Truth<Frame>) -> Bool {
  @is_unfinished(task) and identical(@truth(task), truth)
}

// The handle hasn't been given out yet.
spec fn Stitcher.is_unused(self, task: Task) -> Bool {
  not @is_unfinished(task) and not @has_finished(task)
}

// An unfinished task leads to this fragment, through others that are stored.
spec fn Stitcher.leads_to(self, id: Id) -> Bool {
  decreases max(@history.next_serial - id.serial, 0)

  holders(@tasks, id) > 0 or any newer: Id {
    id.serial < newer.serial < @history.next_serial
      and @history.links(newer, id)
      and @leads_to(newer)
  }
}

// A fragment is stored only while an unfinished task leads to it.
proof fn nothing_is_leaked<Frame: Plain>(stitcher: Stitcher<Frame>, id: Id) {
  require stitcher.history.get(id) is not none
  decreases max(stitcher.history.next_serial - id.serial, 0)
  claim stitcher.leads_to(id) and stitcher.tasks.size() > 0

  if holders(stitcher.tasks, id) > 0 { return }
  history.is_linked_to(stitcher.history, id)
  prove every newer: Id {
    if id.serial < newer.serial < stitcher.history.next_serial
        and stitcher.history.links(newer, id) {
      stitcher.leads_to(newer) and stitcher.tasks.size() > 0
    }
  } by {
    nothing_is_leaked(stitcher, newer)
  }
}
