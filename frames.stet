// The frames that the fragments captured, in one buffer of a fixed size.

import ./backtrace { Stack }
import ./spec/truth { WholeStack, shows_stack }

// Fragment i has its frames at i * max_frames, outermost first.
pub type Frames<Frame: Plain> {
  pub readonly max_frames: Size,
  buffer: List<Frame>,
  // For each place in the arena, the whole of the last stack that was captured there.
  pub readonly stacks: ProofOnly<List<WholeStack<Frame>>>,
}
  // The buffer never outgrows what was reserved for it.
  claim @buffer.size <= @stacks.size * @max_frames
  claim every index, stack in @stacks {
    holds(@buffer, index * @max_frames, stack.frames, @max_frames)
  }

// The buffer has the stack's innermost frames at `start`.
spec fn holds<Frame: Exact>(buffer: [Frame], start: Int, stack: [Frame], max_frames: Int) -> Bool {
  kept = min(stack.size, max_frames)
  kept <= 0
    or (0 <= start <= buffer.size - kept
      and identical(buffer[start..start + kept], stack[stack.size - kept..]))
}

internal fn Frames.new(capacity: Size, max_frames: Size) -> Frames<Frame> {
  claim result.max_frames == max_frames and result.stacks.size == capacity

  var buffer = List<Frame>()
  buffer.reserve(capacity * max_frames)
  Frames {
    max_frames,
    buffer,
    stacks: proof_only(range_list(0, capacity).map(_ => WholeStack<Frame> {})),
  }
}

// Keeps the innermost frames of a stack.
internal fn Frames.capture(edit self, index: u32, stack: [Frame]) {
  proved require index < @stacks.size
  claim identical(@stacks, (old @stacks).with_item_at(index, WholeStack { frames: stack }))
  claim @max_frames == old @max_frames

  @stacks = proof_only(@stacks.with_item_at(index, WholeStack { frames: stack }))
  kept = stack.last_items(@max_frames)

  // A Frame has no default value, so any frame will do as padding.
  padding = kept.first() else return
  start = Int(index) * @max_frames
  @buffer.grow_to(start + @max_frames, padding)
  @buffer[start..start + kept.size].copy_from(kept)
}

// What was kept of a stack that had `size` frames.
internal fn Frames.stack(self, index: u32, size: Size) -> Stack<Frame> {
  proved require index < @stacks.size and size == @stacks[index].frames.size
  claim shows_stack(result, @stacks[index], @max_frames)

  kept = min(size, @max_frames)
  if kept == 0 { return Stack { frames: [], cut: size } }
  start = Int(index) * @max_frames
  Stack { frames: @buffer[start..start + kept].reversed(), cut: size - kept }
}
