#!/bin/sh
# Releases programs that add the package as README.md says, and checks what they print. Run it from
# the package's folder after changing its code or proofs. It takes a few minutes.
#
# The gate can't stand in for this. A caller's release proves the package's claims again, without
# proofs/found/, and a proof that only just passes here may fail there. CONTRIBUTING.md says which
# proof steps are kept for that.
set -eu

package=$PWD
work=$(mktemp -d)
trap 'rm -rf "$work"' EXIT

# Releases the program in $work/NAME.stet, which has to print $work/NAME.txt.
check_release() (
  stet new "$work/$1" tool empty > /dev/null
  cd "$work/$1"
  cp "../$1.stet" src/main.stet
  stet add "$package" lit/bridges > /dev/null
  stet release --fresh
  out/main | diff "../$1.txt" -
)

# Prints README.md's first block in this language.
first_block() {
  awk -v opening="\`\`\`$1" 'inside && /^```/ { exit } inside { print } $0 == opening { inside = 1 }' README.md
}

first_block stet > "$work/readme.stet"
first_block text > "$work/readme.txt"
check_release readme

sed 's|^import \.\./bridges|import lit/bridges|' slow/every_call.stet > "$work/every_call.stet"
cat > "$work/every_call.txt" <<'END'
4 papers by 1985-12-31: m n x y z
3 with m and n
2 bridges
1 for x
y and x: 1 confirmed
y and x: 1 confirmed
x and y: 1 confirmed
END
check_release every_call

# The search for a proof depends on what else the program has, so this one has next to nothing.
cat > "$work/least.stet" <<'END'
import time { Date }
import lit/bridges { Index }

fn main() { Console.print("{Index.of([], Date { year: 1985, month: 12, day: 31 }).paper_count()}") }
END
echo 0 > "$work/least.txt"
check_release least
