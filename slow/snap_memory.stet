// Snaps 25 million crossings in one cell, and then along one row. That takes half a minute as
// run.sh builds it, but over three as a test script.

import ../test/support/crowd

fn main() {
  crowd.expect_to_fit(10_000, spacing: 1_000_000_000, node_count: 1, megabytes: 100)
  crowd.expect_to_fit(10_000, spacing: 1_000_000, node_count: 101, megabytes: 300)
}
