#!/bin/sh
# Releases programs whose proofs are about calls that their own file never makes.
#
# Run it from the project's top, after any change to a claim or a proof.
set -eu

. slow/new_user.sh

print_whether_they_cross() {
  cat <<'END'
import geometry/crossings { Segment, meet }

fn main() {
  Console.print("{meet(Segment(0, 0, 3, 1), Segment(0, 1, 3, 0)) is :cross(_)}")
}
END
}

prove_swapping() {
  cat <<'END'

pub proof fn swapping(a: Segment, b: Segment) {
  claim meet(b, a) == meet(a, b)

  crossings.order_is_ignored(a, b)
}
END
}

echo "Releasing a proof in a file of its own"
print_whether_they_cross >src/main.stet
{ echo "import geometry/crossings { Segment, meet }"; prove_swapping; } >src/proved.stet
echo true | expect_release_to_print

echo "Releasing a proof about a call that the program never makes"
rm src/proved.stet
cat >src/main.stet <<'END'
import geometry/crossings { Point, Segment, meet }

fn main() {
  Console.print("{Point { x: 0, y: 0 }.side_of(Segment(0, 1, 3, 0))}")
}
END
prove_swapping >>src/main.stet
echo right | expect_release_to_print
