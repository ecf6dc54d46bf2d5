#!/bin/sh
# Runs every check that's too slow for the gate, which takes about half an hour. To run just some,
# name them, as in `slow/run.sh lookups memory`.
#
# All but `memory` do what a user does: add the package to a new program, release that, and run it.
# The programs are in users/, where NAME.txt has what NAME.stet should print.
set -eu

package=$(cd "$(dirname "$0")/.." && pwd)
users=$package/slow/users
work=$(mktemp -d)
trap 'rm -rf "$work"' EXIT

# Prints one of the files in users/, as a user would have written it.
users_copy() {
  sed 's|^import crossings|import geometry/crossings|' "$users/$1.stet"
}

# Prints one of README.md's blocks in a language, counting from 1.
readme_block() {
  awk -v fence="\`\`\`$1" -v wanted="$2" \
    '/^```/ { inside = ($0 == fence && ++seen == wanted); next } inside' "$package/README.md"
}

# Moves to an empty folder, and starts a program there by README.md's own commands.
new_program() {
  echo "Releasing $1"
  cd "$(mktemp -d "$work/userXXXXXX")"
  CROSSINGS=$package sh -ec "$(readme_block sh 1)" >/dev/null
}

# Releases the program with no help from this machine's cache, and runs it.
release_and_run() {
  stet release --fresh </dev/null
  out/main </dev/null >"$work/printed"
}

expect_release_to_print() {
  release_and_run
  diff "$1" "$work/printed"
}

# Releases one of the programs in users/, along with any files that are in src/ already.
expect_release_of() {
  users_copy "$1" >src/main.stet
  expect_release_to_print "$users/$1.txt"
}

check_examples() {
  for number in $(seq "$(grep -c '^```stet' "$package/README.md")"); do
    new_program "README.md's example $number"
    readme_block stet "$number" >src/main.stet
    readme_block text "$number" >"$work/expected"
    stet run </dev/null | diff "$work/expected" -
    expect_release_to_print "$work/expected"
  done

  for name in uses_positions saves_json; do
    new_program "$name"
    expect_release_of "$name"
  done
}

check_claims() {
  # A law is only proved again if it's used, so these programs have to use them all.
  for law in $(sed -n 's/^pub proof fn \([a-z_]*\).*/\1/p' "$package/laws.stet"); do
    grep -q "crossings.$law(" "$users"/claims_on_*.stet || { echo "nothing uses $law"; exit 1; }
  done

  for name in claims_on_cutting claims_on_snapping; do
    new_program "$name"
    expect_release_of "$name"
  done
}

# Writes a file that has just the proofs of `check_claims`, which use every law.
write_proofs_from_laws() {
  {
    echo "import big"
    echo "import geometry/crossings { Edge, ExactPoint, Segment, Snapped, Spot, cut, meet }"
    sed -n '/^pub proof fn/,/^}/p' "$users"/claims_on_*.stet
  } >src/proved.stet
}

# These programs' proofs are about calls that their own file never makes.
check_proofs_apart() {
  # Any call could be the one that a release can't confirm, so the proofs have to name them all.
  cd "$package"
  for call in $(sed -n 's/^pub fn \([A-Za-z]*\.\)\{0,1\}\([a-z_]*\)(.*/\2/p' \
    $(grep -l -e '^pub module' -e '^part of crossings' ./*.stet)); do
    grep -q "[ .]$call(" "$users/calls_in_proofs.stet" || { echo "no proof names $call"; exit 1; }
  done

  new_program "a proof in a file of its own"
  users_copy swapping_proof >src/proved.stet
  expect_release_of calls_meet

  new_program "a proof about a call that the program never makes"
  expect_release_of proof_without_call

  new_program "a proof from each law, in a file of their own"
  write_proofs_from_laws
  expect_release_of calls_meet

  new_program "those, and a proof about each call, in a program that makes no calls"
  write_proofs_from_laws
  users_copy calls_in_proofs >src/calls.stet
  expect_release_of calls_nothing
}

# The `must` line is added here, since inside the package it would cover the package's code too.
new_strict_program() {
  new_program "$1, which must only panic explicitly"
  { echo "must only panic explicitly"; users_copy "$1"; } >src/main.stet
}

check_lookups() {
  for name in cut_lookups snap_lookups; do
    new_strict_program "$name"
    expect_release_to_print "$users/$name.txt"
  done

  new_strict_program every_lookup
  release_and_run
}

check_memory() {
  cd "$package"
  stet build slow/snap_memory.stet -o "$work/snap_memory"
  "$work/snap_memory"
}

[ $# -gt 0 ] || set -- examples claims proofs_apart lookups memory
for check in "$@"; do "check_$check"; done
echo "Passed: $*"
