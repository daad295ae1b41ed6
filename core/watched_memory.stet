// A memory whose every write is kept within its shape, and is seen by the proofs.
//
// A write is a *turning point* if a reset just after it would lead to something other than a reset
// just before it would. So a call with no turning point can be cut short anywhere to no effect, and
// a call with only one takes effect all at once.

import ./checked_word { Value }
import ./journal_layout { Shape }
import ./memory { Memory }

spec data Count { value: Int }

pub type WatchedMemory<M: Memory + Owned> {
  pub readonly inner: M,
  pub readonly shape: Shape,
  pub readonly signature: Value,
  count: ProofOnly<Count> = proof_only(Count { value: 0 }),
}

pub fn WatchedMemory.new(take inner: M, shape: Shape, signature: Value) -> WatchedMemory<M> {
  WatchedMemory { inner, shape, signature }
}

pub fn WatchedMemory.store(edit self, address: Size, word: u64) {
  // A commit reads its addresses back from the memory, which may have damaged them.
  require address < @shape.memory_size()

  spec before = @outcome()
  @inner.store(address, word)
  spec is_turning_point = @outcome() != before
  @count = proof_only(Count { value: @count.value + Int(is_turning_point) })
}

pub fn WatchedMemory.into_inner(take self) -> M { @inner }

pub spec fn WatchedMemory.turning_points(self) -> Int { @count.value }
pub spec fn WatchedMemory.words(self) -> [u64] { @inner.contents() }
pub spec fn WatchedMemory.outcome(self) -> [u64]? { @shape.outcome(@words(), @signature) }
