# affine
Guaranteed enclosures that track shared unknowns as linear terms. SPEC.md describes it.
