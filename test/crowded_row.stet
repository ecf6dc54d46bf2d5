// Snaps a crowd whose crossings are all in one row of cells.

import ./crowd

fn main() {
  crowd.check(spacing: 1_000_000, node_count: 101, megabytes: 300)
}
