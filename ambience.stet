// A fixed-point lossy codec for sounds that play as loops.

pub module
