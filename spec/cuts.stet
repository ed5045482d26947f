// The terms in which a History's claims say what a cut spares. None of this is built.

part of history

// Every step that a backtrace would list from here on, on any branch, is near its request's start.
spec fn History.has_only_near_steps(self, id: Id) -> Bool {
  decreases id.serial

  fragment = @get(id) else return true
  fragment.rank == :near
    and @has_only_near_steps(fragment.parent.id)
    and if fragment.cause is :joined(branch) { @has_only_near_steps(branch.id) }
}

// Every step that a backtrace would have listed from here on is still there.
spec fn History.is_intact(self, before: History<Frame>, id: Id) -> Bool {
  decreases id.serial

  fragment = before.get(id) else return true
  @has(id, fragment)
    and @is_intact(before, fragment.parent.id)
    and if fragment.cause is :joined(branch) { @is_intact(before, branch.id) }
}

// It has this fragment, though maybe with another count of references.
spec fn History.has(self, id: Id, fragment: Fragment<Frame>) -> Bool {
  @get(id) is some(own) and identical(Fragment { ..own, references: fragment.references }, fragment)
}

// No reference was lost with a fragment that has gone since `before`, and the rest are as they
// were.
spec fn History.has_freed_only_unused(
  self,
  before: History<Frame>,
  gained: Id?,
  lost: Id?,
) -> Bool {
  every id: Id {
    @held(id) >= before.held(id) + Int(id == gained) - Int(id == lost)
      and if @get(id) is some(now) { before.has(id, now) }
  }
}

// If no near step has lost a reference, one that's in use is still there, and so are its parent and
// its branch, which it uses.
proof fn near_steps_are_intact<Frame: Plain>(
  before: History<Frame>,
  after: History<Frame>,
  id: Id,
) {
  require every near: Id {
    if before.get(near)?.rank == :near { after.held(near) >= before.held(near) }
  }

  require every kept: Id {
    if after.get(kept) is some(now) { before.has(kept, now) }
  }

  require before.has_only_near_steps(id)
  require before.held(id) > 0 or after.fragments.sum(fragment => fragment.links_to(id)) > 0
  decreases id.serial

  claim after.is_intact(before, id)

  fragment = before.get(id) else return
  prove before.is_counted(id) and before.held(id) >= 0
  prove after.has(id, fragment)
  prove after.fragments[id.index].links_to(fragment.parent.id) > 0
  near_steps_are_intact(before, after, fragment.parent.id)
  if fragment.cause is :joined(branch) {
    prove after.fragments[id.index].links_to(branch.id) > 0
    near_steps_are_intact(before, after, branch.id)
  }
}
