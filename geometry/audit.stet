// Checks a run one block at a time, so that no mistake in the search or the codec can be written.

import ./formulas { Sample }
import ./promises { Profile }

pub type Audit {
  pub readonly profile: Profile,
  pub readonly span: Size,

  // The last `span` samples that passed, as they were measured and as they'll be decoded.
  pub readonly measured: List<Sample> = [],
  pub readonly decoded: List<Sample> = [],
}

pub fn Audit.new(take profile: Profile) -> Audit { Audit { span: promises.span(profile), profile } }

// Adds the next block if the run keeps its promises with it, and says whether it did.
pub fn Audit.admit(edit self, measured: [Sample], decoded: [Sample]) -> Bool {
  before = @measured + measured
  after = @decoded + decoded
  if not promises.are_kept(@profile, before, after) { return false }

  @measured = copy before.last_items(@span)
  @decoded = copy after.last_items(@span)
  true
}
