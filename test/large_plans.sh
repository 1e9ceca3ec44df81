#!/bin/sh
# Plans for 100,000 mounts in a namespace, in the shapes that would make a simple planner quadratic.
set -e

work=$(mktemp -d)
trap 'rm -r "$work"' EXIT
stet build demo/main.stet -o "$work/demo"
mkdir "$work/snapshots"
size=100000

# Writes a namespace. Mount 1 is its root, and the awk expressions give each other mount i its
# parent, its peer group and its master.
namespace() {
  {
    echo "1 - / - - idle"
    seq 2 $size | awk -v n=$size "{ i = \$1; print i, $2, \"/m\", $3, $4, \"idle\" }"
  } > "$work/snapshots/$1"
}

# Takes the expected exit code and then the mounts to name. Each takes well under a second.
plan() {
  expected=$1
  shift
  code=0
  timeout 10 "$work/demo" --plan "$work/snapshots" "$@" > "$work/printed" 2>&1 || code=$?
  if [ "$code" != "$expected" ]; then
    echo "plan $*: exited with $code, and not $expected"
    head "$work/printed"
    exit 1
  fi
}

has_lines() { [ "$(grep -c "$2" "$work/printed")" = "$1" ]; }
no='"-"'

echo "side by side, and then stacked, each with a copy"
for parent in 1 'i - 1'; do
  namespace host "$parent" i "$no"
  namespace web "$parent" "$no" i
  plan 0 host 1
  has_lines $size '^unmount.*host$'
  has_lines $((size - 1)) '^  also.*web$'
done

echo "stacked with the lowest id on top, so that the highest always has to wait"
namespace host '(i < n ? i + 1 : 1)' i "$no"
namespace web '(i < n ? i + 1 : 1)' "$no" i
plan 0 host 1
[ "$(awk '/^unmount/ { print $3 }' "$work/printed")" = "$(seq 2 $size; echo 1)" ]

echo "side by side, each waiting for its copy in a stack"
namespace host 1 i "$no"
plan 0 host 1
[ "$(awk '/^unmount/ { print $3 }' "$work/printed")" = "$(seq 2 $size; echo 1)" ]

echo "one peer group, and then a chain of masters, waiting for a copy at the bottom of a stack"
namespace web 'i - 1' "$no" '(i == 2 ? n : "-")'
namespace host 1 n "$no"
plan 0 host 1 web 3
has_lines $((size - 2)) '^unmount.*web$'
has_lines 2 '^unmount.*host$'
has_lines $((size - 1)) '^  also'

namespace host 1 i 'i - 1'
plan 0 host 1 web 3
has_lines $((size - 2)) '^unmount.*web$'
has_lines $size '^unmount.*host$'
has_lines 1 '^  also'

echo "refused for one cause, which all the others wait on"
plan 3 host 1
diff - "$work/printed" <<'END'
Refused:
mount 2 at /m in namespace web is covered by mount 3 at /m
END

echo "refused for a stack of peers, which are in each other's way"
namespace host 'i - 1' 1 "$no"
plan 3 host 1
has_lines $((size - 1)) 'is covered'
