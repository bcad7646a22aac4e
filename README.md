# ambience

A fixed-point lossy codec for a game's looping background sound. SPEC.md describes it.
