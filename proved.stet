// Laws that compare several calls. This file is only here for its proofs.

import ./pairwise { Study }

pub proof fn results_mirror(study: Study, a: Str, b: Str) {
  require study.is_pair(a, b)

  claim study.tally(a, b).wins == study.tally(b, a).losses
  claim study.tally(a, b).ties == study.tally(b, a).ties
}
