#!/bin/sh
# Plans for 100,000 mounts in a namespace, in the shapes that would make a simple planner quadratic.
set -e

work=$(mktemp -d)
trap 'rm -r "$work"' EXIT
stet build demo/main.stet -o "$work/demo"
mkdir "$work/snapshots"
size=100000

# Writes a namespace. Mount 1 is its root, and the awk expressions give each other mount i its
# parent, its peer group, its master and, if it isn't /m, its mount point.
namespace() {
  point=${5:-'"/m"'}
  {
    echo "1 - / - - idle"
    seq 2 $size | awk -v n=$size "{ i = \$1; print i, $2, $point, $3, $4, \"idle\" }"
  } > "$work/snapshots/$1"
}

# Takes the expected exit code and then the mounts to name. Each takes about a second at most.
plan() {
  expected=$1
  shift
  code=0
  timeout 10 "$work/demo" --plan "$work/snapshots" "$@" > "$work/printed" 2>&1 || code=$?
  if [ "$code" != "$expected" ]; then
    echo "plan $*: exited with $code, and not $expected"
    head "$work/printed"
    exit 1
  fi
}

has_lines() { [ "$(grep -c "$2" "$work/printed")" = "$1" ]; }
steps() { awk '/^unmount/ { print $3 }' "$work/printed"; }
no='"-"'

echo "side by side, and then stacked, each with a copy"
for parent in 1 'i - 1'; do
  namespace host "$parent" i "$no"
  namespace web "$parent" "$no" i
  plan 0 host 1
  has_lines $size '^unmount.*host$'
  has_lines $((size - 1)) '^  also.*web$'
done

echo "stacked with the lowest id on top, so that the highest always has to wait"
namespace host '(i < n ? i + 1 : 1)' i "$no"
namespace web '(i < n ? i + 1 : 1)' "$no" i
plan 0 host 1
[ "$(steps)" = "$(seq 2 $size; echo 1)" ]

echo "side by side, each waiting for its copy in a stack"
namespace host 1 i "$no"
plan 0 host 1
[ "$(steps)" = "$(seq 2 $size; echo 1)" ]

echo "one peer group, and then a chain of masters, waiting for a copy at the bottom of a stack"
namespace web 'i - 1' "$no" '(i == 2 ? n : "-")'
namespace host 1 n "$no"
plan 0 host 1 web 3
has_lines $((size - 2)) '^unmount.*web$'
has_lines 2 '^unmount.*host$'
has_lines $((size - 1)) '^  also'

namespace host 1 i 'i - 1'
plan 0 host 1 web 3
has_lines $((size - 2)) '^unmount.*web$'
has_lines $size '^unmount.*host$'
has_lines 1 '^  also'

echo "refused for one cause, which all the others wait on"
plan 3 host 1
diff - "$work/printed" <<'END'
Refused:
mount 2 at /m in namespace web is covered by mount 3 at /m
END

echo "refused for a stack of peers, which are in each other's way"
namespace host 'i - 1' 1 "$no"
plan 3 host 1
has_lines $((size - 1)) 'is covered'

half=$((size / 2))
rm "$work/snapshots/web"

echo "side by side, with each of one half burying all of the other"
namespace host 1 "$no" "$no" '(i <= n / 2 ? "/a" : "/a/" i)'
plan 0 host 1
[ "$(steps)" = "$(seq $half -1 2; seq $size -1 $((half + 1)); echo 1)" ]

echo "a stack that's buried at its foot by all the rest"
namespace host '(i <= n / 2 + 1 ? 1 : i - 1)' "$no" "$no" '(i <= n / 2 ? "/a" : "/a/b")'
plan 0 host 1
[ "$(steps)" = "$(seq $half -1 2; seq $size -1 $((half + 1)); echo 1)" ]
plan 3 host $((half + 1))
has_lines $half 'buried by mount [0-9]* at /a$'

echo "a stack that's buried at every level, and has to be dug out from its foot"
namespace host '(i < 4 ? 1 : i - i % 2 - 1)' "$no" "$no" '(i % 2 ? "/a/b" : "/a")'
plan 0 host 1
[ "$(steps)" = "$(seq 2 2 $size; seq $((size - 1)) -2 1)" ]

echo "buried by one that stays, and by many that go as copies"
namespace host 1 '(i > 2 && i <= n / 2 ? 7 : "-")' "$no" '(i <= n / 2 ? "/a" : "/a/" i)'
plan 3 host 3 $(seq -f 'host %.0f' $((size - 4999)) $size)
has_lines 5000 'is buried by mount 2 at /a$'

echo "mount points of up to 500 levels, each burying all the deeper ones"
namespace host 1 "$no" "$no" '(path = (i % 500 == 0 ? "" : path) "/a")'
plan 0 host 1
has_lines $size '^unmount'
awk '$5 != "/" { if (length($5) < last) exit 1; last = length($5) }' "$work/printed"

echo "many children, buried by a mount whose mount point has a million bytes"
namespace host '(i == 2 ? 1 : 0)' "$no" "$no"
long=/$(head -c 1000000 /dev/zero | tr '\0' a)
printf '0 1 %s/b - - idle\n%s 1 %s - - idle\n' "$long" $((size + 1)) "$long" \
  >> "$work/snapshots/host"
plan 3 host 0
has_lines $((size - 1)) "buried by mount $((size + 1)) at"
