#!/bin/sh
# Releases programs whose proofs are about calls that their own file never makes.
#
# Run it from the project's top, after any change to a claim or a proof.
set -eu

# Any call could be the one that a release can't confirm, so the proofs have to name them all.
for call in $(sed -n 's/^pub fn \([A-Za-z]*\.\)\{0,1\}\([a-z_]*\)(.*/\2/p' \
  $(grep -l -e '^pub module' -e '^part of crossings' ./*.stet)); do
  grep -q "[ .]$call(" slow/calls_in_proofs.stet || { echo "no proof names $call"; exit 1; }
done

. slow/new_user.sh

print_whether_they_cross() {
  cat <<'END'
import geometry/crossings { Segment, meet }

fn main() {
  Console.print("{meet(Segment(0, 0, 3, 1), Segment(0, 1, 3, 0)) is :cross(_)}")
}
END
}

prove_swapping() {
  cat <<'END'

pub proof fn swapping(a: Segment, b: Segment) {
  claim meet(b, a) == meet(a, b)

  crossings.order_is_ignored(a, b)
}
END
}

echo "Releasing a proof in a file of its own"
print_whether_they_cross >src/main.stet
{ echo "import geometry/crossings { Segment, meet }"; prove_swapping; } >src/proved.stet
echo true | expect_release_to_print

echo "Releasing a proof about a call that the program never makes"
rm src/proved.stet
cat >src/main.stet <<'END'
import geometry/crossings { Point, Segment, meet }

fn main() {
  Console.print("{Point { x: 0, y: 0 }.side_of(Segment(0, 1, 3, 0))}")
}
END
prove_swapping >>src/main.stet
echo right | expect_release_to_print

# as_a_user.sh checks that these two files use every law.
echo "Releasing a proof from each law, in a file of their own"
print_whether_they_cross >src/main.stet
{
  echo "import big"
  echo "import geometry/crossings { Edge, ExactPoint, Segment, Snapped, Spot, cut, meet }"
  cat "$package/slow/user.stet" "$package/slow/snapping_user.stet" | sed -n '/^pub proof fn/,/^}/p'
} >src/proved.stet
echo true | expect_release_to_print

echo "Releasing those, and a proof about each call, in a program that makes no calls"
echo 'fn main() { Console.print("nothing") }' >src/main.stet
users_copy calls_in_proofs.stet >src/calls.stet
echo nothing | expect_release_to_print
