# Starts a new program that has added the package, for the scripts beside this. They read this file
# from the project's top, and it leaves them in the program's folder.

package=$PWD
work=$(mktemp -d)
trap 'rm -rf "$work"' EXIT
cd "$work"
stet new user tool empty >/dev/null
cd user
stet add "$package" geometry/crossings >/dev/null

# Releases src/main.stet with no help from this machine's cache, and runs it.
release_and_run() {
  rm -rf proofs
  stet release --fresh </dev/null
  out/main </dev/null >"$work/printed"
}

expect_release_to_print() {
  release_and_run
  diff - "$work/printed"
}

# Prints one of the files in slow/, as a user would have written it.
users_copy() {
  sed 's|^import crossings|import geometry/crossings|' "$package/slow/$1"
}
