# arrangement
A sequence that's assembled from placements of reusable patterns, as a song is from its verses and choruses. SPEC.md describes it.
