// What a team asks of a report.

import ../geometry/formulas { Formula }

// A length of track, in the markers' unit.
pub type Length = Int where it >= 0

// Neighbouring samples that are more than `longest_step` apart have a gap between them. Places that
// exceed a limit are one defect if they're neighbours or at most `joining_distance` apart, unless
// a gap lies between them.
pub data Criteria { formulas: List<Formula>, longest_step: Length, joining_distance: Length }

// Says whether the marker `later` is at most `length` past `earlier`.
pub fn is_within(length: Length, earlier: Int, later: Int) -> Bool {
  i128(later) - earlier <= length
}
