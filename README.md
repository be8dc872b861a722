# scrubber

A Stet package that checks mirrored blocks in idle moments, and mends them from a good copy. SPEC.md describes it.
