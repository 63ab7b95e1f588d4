# whenknown

A two-timeline row store for license counts. SPEC.md describes it.
