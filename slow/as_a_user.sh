#!/bin/sh
# Does what a user does: adds the package to a new program, releases that, and runs it.
#
# A user's release proves the package's claims again, and takes less for granted than `stet prove`
# does here, so only this shows that they can ship. Run it from the project's top. It takes minutes.
set -eu

package=$PWD
work=$(mktemp -d)
trap 'rm -rf "$work"' EXIT
cd "$work"
stet new user tool empty >/dev/null
cd user
stet add "$package" geometry/crossings >/dev/null

echo "Releasing README.md's example"
sed -n '/^```stet$/,/^```$/{/^```/!p;}' "$package/README.md" >src/main.stet
stet release
out/main >"$work/printed"
diff - "$work/printed" <<'END'
(10/3, 10/3)
on
(3, 3)
right
(0, 0) to (10/3, 10/3)
(10/3, 10/3) to (10, 10)
[0, 1, 2]
END
