// Snaps a crowd whose crossings are all in one cell.

import ./crowd

fn main() {
  crowd.check(spacing: 1_000_000_000, node_count: 1, megabytes: 100)
}
