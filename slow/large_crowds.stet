// Snaps 25 million crossings in one cell, and then along one row. That takes half a minute with
// `stet build slow/large_crowds.stet -o tmp/crowds && tmp/crowds`, but over three as a test script.

import ../test/crowd

fn main() {
  crowd.check(10_000, spacing: 1_000_000_000, node_count: 1, megabytes: 100)
  crowd.check(10_000, spacing: 1_000_000, node_count: 101, megabytes: 300)
}
