// The bounds that several modules share. The first is a rule that a user can run into. The others
// refuse nothing, and only let the proofs show that no arithmetic overflows.

// The largest whole number that an agreement may have, whatever it counts.
pub const max_whole_number = 1_000_000

// Stet allows no longer list. A spec function's lists have no limit, so a claim has to state this
// one before it passes such a list to ordinary code.
pub const max_list_size = 1 << 48

// A notch is a position in its gate's list of flows. No pair of neighbors can miss a rule by more.
pub const max_notch = max_list_size

// Each of these could be an opening, or a miss in notches.
pub spec fn are_notches(numbers: [Int]) -> Bool {
  every number in numbers { 0 <= number <= max_notch }
}

// For a sum over the gates, of their flows or of the notches in their reach. A barrier that fits in
// memory has at most 2^26 gates, and each adds less than 2^22.
pub const max_total = 1 << 48
