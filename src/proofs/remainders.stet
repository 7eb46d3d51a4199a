// Facts about remainders, for proofs about things that repeat.

// Wrapping a number around by a multiple of the period first makes no difference.
pub proof fn wraps_within(n: Int, multiple: Int, period: Int) {
  require period > 0, multiple > 0, multiple % period == 0
  claim n.floor_mod(multiple) % period == n.floor_mod(period)
}
