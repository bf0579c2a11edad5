# pairwise
A Stet package that chooses which two options to show next when the only feedback is which one was
preferred. SPEC.md describes it.
