// Snaps a crowd in one cell, and then along one row. slow/large_crowds.stet has five times as many
// segments, and five times the memory.

import ./crowd

fn main() {
  crowd.check(2000, spacing: 1_000_000_000, node_count: 1, megabytes: 20)
  crowd.check(2000, spacing: 1_000_000, node_count: 101, megabytes: 60)
}
