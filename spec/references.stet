// The terms in which a History's claims count references. None of this is built.

part of history

// References are counted for a stored fragment, and for any that's too new to have been cut.
pub spec fn History.is_counted(self, id: Id) -> Bool {
  @get(id) is not none or id.serial >= @last_full
}

// How many of a fragment's references are held by callers, and not by other fragments.
pub spec fn History.held(self, id: Id) -> Int {
  (@get(id)?.references else 0)
    - @fragments.sum(fragment => fragment.links_to(id))
    - @unreleased.count(branch => branch == id)
}

spec fn Fragment.links_to(self, id: Id) -> Int {
  if not @is_stored() { return 0 }
  Int(@parent.id == id) + Int(@cause is :joined(branch) and branch.id == id)
}

// A caller holds a reference to it, or else it needs none.
pub spec fn History.is_held(self, id: Id) -> Bool { not @is_counted(id) or @held(id) > 0 }

// Since `before`, the callers have gained one reference and lost one. Either may be none.
pub spec fn History.has_traded(self, before: History<Frame>, gained: Id?, lost: Id?) -> Bool {
  every id: Id {
    if @is_counted(id) {
      before.is_counted(id) and @held(id) == before.held(id) + Int(id == gained) - Int(id == lost)
    }
  }
}

// No step has been added or cut since `before`.
pub spec fn History.has_same_steps(self, before: History<Frame>) -> Bool {
  @next_serial == before.next_serial
    and @last_full == before.last_full
    and identical(@journal, before.journal)
}

// A retry needn't count a reference to its first attempt, since its parent leads there.
proof fn first_attempt_is_stored<Frame: Plain>(
  history: History<Frame>,
  id: Id,
  level: Int,
  first: Link,
) {
  spec line = history.journal.line_at(id)

  require history.get(id) is not none
  require history.journal.has_chain(line, level, first, reached(line, level))
  require first.id.serial >= history.last_full
  decreases id.serial

  claim history.get(first.id) is not none

  fragment = history.fragments[id.index]
  parent = fragment.parent
  if fragment.cause is :retried(retry) and retry.level > level {
    chains.outer_chain_is_kept(line, retry.level, level)
  }

  if parent.id != first.id { chains.chain_is_whole(history.journal.line(parent), level) }
  prove history.fragments[id.index].links_to(parent.id) > 0
  prove history.is_counted(parent.id)
  prove history.get(parent.id) is not none
  if parent.id != first.id { first_attempt_is_stored(history, parent.id, level, first) }
}

spec fn Fragment.is_stored(self) -> Bool { @serial != vacant_serial }

// How many fragments of this rank are stored.
spec fn History.count(self, rank: Rank) -> Int {
  @fragments.count(fragment => fragment.is_stored() and fragment.rank == rank)
}

// No release is under way.
pub spec fn History.is_settled(self) -> Bool { @unreleased.is_empty() }

// A fragment that no caller holds is kept by a newer one.
pub proof fn is_linked_to<Frame: Plain>(history: History<Frame>, id: Id) {
  require history.is_settled(), history.get(id) is not none, history.held(id) == 0
  claim any newer: Id {
    id.serial < newer.serial < history.next_serial and history.links(newer, id)
  }

  if history.fragments.find_where(fragment => fragment.links_to(id) > 0) is some(index) {
    newer = Id { index: u32(index), serial: history.fragments[index].serial }
    prove history.links(newer, id)
  }
}

// `newer` is stored, and has `id` as its parent or as the branch that it joins.
pub spec fn History.links(self, newer: Id, id: Id) -> Bool {
  @get(newer) is some(fragment) and fragment.links_to(id) > 0
}

pub proof fn has_a_fragment<Frame: Plain>(history: History<Frame>) {
  require history.size() > 0
  claim any id: Id { history.get(id) is not none }

  if history.fragments.find_where(fragment => fragment.is_stored()) is some(index) {
    is_a_fragment(history, Id { index: u32(index), serial: history.fragments[index].serial })
  }
}

proof fn is_a_fragment<Frame: Plain>(history: History<Frame>, found: Id) {
  require history.get(found) is not none
  claim any id: Id { history.get(id) is not none }
}

// The link is true, and finds its fragment unless the budget has been full since that was added.
pub spec fn History.can_follow(self, link: Link) -> Bool {
  @journal.is_true(link) and (@get(link.id) is not none or link.id.serial < @last_full)
}

pub proof fn History.parent_can_be_followed(self, id: Id) {
  claim if @get(id) is some(fragment) {
    @can_follow(fragment.parent) and if fragment.cause is :joined(branch) { @can_follow(branch) }
  }

  if @get(id) is some(fragment) {
    prove fragment.links_to(fragment.parent.id) > 0
    prove if @is_counted(fragment.parent.id) { @held(fragment.parent.id) >= 0 }
    if fragment.cause is :joined(branch) {
      prove if @is_counted(branch.id) { @held(branch.id) >= 0 }
    }
  }
}
