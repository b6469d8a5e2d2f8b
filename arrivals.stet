// Packs per-packet arrival feedback into runs and deltas.

pub module

must be proved
