// Snaps a crowd in one cell, and then along one row. slow/snap_memory.stet has five times as many
// segments, and five times the memory.

import ./support/crowd

fn main() {
  crowd.expect_to_fit(2000, spacing: 1_000_000_000, node_count: 1, megabytes: 20)
  crowd.expect_to_fit(2000, spacing: 1_000_000, node_count: 101, megabytes: 60)
}
