# arrivals
A Stet package that packs per-packet arrival feedback into runs and deltas. SPEC.md describes it.
