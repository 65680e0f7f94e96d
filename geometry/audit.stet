// Checks a run one block at a time, so that no mistake in the search or the codec can be written.

import ./formulas { Formula, Sample }
import ./meaning { is_judged, keeps_formula, keeps_samples, stands_in, total }
import ./promises { Profile }

part proofs/audit

pub type Audit {
  pub readonly profile: Profile,
  pub readonly span: Size,

  // The last `span` samples that passed, as they were measured and as they'll be decoded.
  pub readonly measured: List<Sample> = [],
  pub readonly decoded: List<Sample> = [],
  pub readonly all_measured: ProofOnly<List<Sample>> = proof_only([]),
  pub readonly all_decoded: ProofOnly<List<Sample>> = proof_only([]),
}
  // The whole run keeps its promises, wherever its blocks meet.
  claim stands_in(@profile, @all_measured, @all_decoded)
  claim @span == promises.span(@profile)
  claim @measured == @all_measured[max(@all_measured.size - @span, 0)..]
  claim @decoded == @all_decoded[max(@all_decoded.size - @span, 0)..]

pub fn Audit.new(take profile: Profile) -> Audit {
  claim result.profile == old profile and result.all_measured == []

  Audit { span: promises.span(profile), profile }
}

// Adds the next block if the run keeps its promises with it, and says whether it did.
pub fn Audit.admit(edit self, measured: [Sample], decoded: [Sample]) -> Bool {
  claim result == stands_in(@profile, old @all_measured + measured, old @all_decoded + decoded)
  claim @profile == old @profile
  claim if result {
    @all_measured == old @all_measured + measured and @all_decoded == old @all_decoded + decoded
  } else {
    @all_measured == old @all_measured and @all_decoded == old @all_decoded
  }

  before = @measured + measured
  after = @decoded + decoded
  spec cut = max(@all_measured.size - @span, 0)
  proof only_the_end_matters(@profile, @all_measured, @all_decoded, measured, decoded, cut)
  if not promises.are_kept(@profile, before, after) { return false }

  @measured = copy before.last_items(@span)
  @decoded = copy after.last_items(@span)
  @all_measured = proof_only(@all_measured + measured)
  @all_decoded = proof_only(@all_decoded + decoded)
  true
}
