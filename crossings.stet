// Decides exactly how line segments with 64-bit coordinates meet.

pub module
