#!/bin/sh
# Builds the library for C, and runs the C tests and the examples. It runs in the package's folder.
set -eu

# This is README.md's build. Only a release proves that no call panics, and any other build would
# leave a header that calls every claim unproved.
stet release nurse.stet --lib c --no-tests -o dist/c

# A C programmer reads both the header and README.md, so they have to agree on what's proved. A
# header never lists a `claim every method` as proved, so Scan mustn't have one.
grep -q 'Claims proved' dist/c/nurse.h
if grep -A 1 'not proved:' dist/c/nurse.h; then
  echo "The header lists a claim as not proved."
  exit 1
fi

compile() {
  name=$1
  shift
  cc -O2 -Wall -Wextra -Werror -iquote dist/c "$@" dist/c/libnurse.a -pthread -lm -o "dist/$name"
}

compile tests hosts/c/tests.c
dist/tests
compile large hosts/c/large.c
dist/large

# The demo fails unless its curve is complete and smooth.
compile demo hosts/c/demo.c
dist/demo > dist/demo.txt

# It marks where its two solutions meet, and a pair that point 7 runs out of rounds to check.
awk '/^point/ { is_curve = 1 } is_curve && /^ +[a-z]/ { $1 = $1; print point ": " $0 } { point = $1 }' \
  dist/demo.txt > dist/marks.txt
diff dist/marks.txt - <<EOF
6: this pair is unchecked
16: two solutions meet here
EOF

# Prints README.md's blocks in one language, or with a number, just that one of them.
readme_blocks() {
  awk -v fence="\`\`\`$1" -v only="${2:-0}" '
    /^```/ { is_inside = $0 == fence; count += is_inside; next }
    is_inside && (only == 0 || count == only)' README.md
}

# Callers copy README.md's C, so it all has to compile.
readme_blocks c > dist/readme.c
compile readme dist/readme.c

# Its first example has to print what it shows, by the commands that it shows. The library is built
# already.
folder=$(mktemp -d)
trap 'rm -rf "$folder"' EXIT
ln -s "$PWD/dist" "$folder/dist"
readme_blocks c 1 > "$folder/example.c"
readme_blocks sh 1 | grep -v '^stet release' | (cd "$folder" && sh -e) > dist/readme.txt
readme_blocks text 1 | diff dist/readme.txt -

# What it shows has to be the square roots.
diff dist/readme.txt - <<EOF
0: -1.414214
1: -1.581139
2: -1.732051
3: -1.870829
EOF
