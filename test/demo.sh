#!/bin/sh
# Runs the demo on real folders: the sample, ones with odd entries, and very large ones.
set -e

work=$(mktemp -d)
trap 'rm -r "$work"' EXIT
stet build demo/main.stet -o "$work/demo"

# Takes the expected exit code and then the demo's arguments, and saves what it prints and logs.
run() {
  expected=$1
  shift
  code=0
  timeout 60 "$work/demo" "$@" > "$work/printed" 2> "$work/logged" || code=$?
  if [ "$code" != "$expected" ]; then
    echo "demo $*: exited with $code, and not $expected"
    head "$work/printed" "$work/logged"
    exit 1
  fi
}

# Takes the same, and also expects nothing on standard error.
run_quietly() {
  run "$@"
  diff /dev/null "$work/logged"
}

# Makes a folder in which mount 41 in web is a slave of mount 21 in host, and neither is in use.
make_snapshots() {
  mkdir "$1"
  printf '20 - / - - busy\n21 20 /srv 7 - idle\n' > "$1/host"
  printf '40 - / - - busy\n41 40 /data - 7 idle\n' > "$1/web"
}

printed_both_copies() {
  diff - "$work/printed" <<'END'
Would remove:
mount 21 at /srv in namespace host
mount 41 at /data in namespace web
END
}

run_quietly 0 demo/snapshots host 21
diff - "$work/printed" <<'END'
Would remove:
mount 21 at /srv/data in namespace host
mount 41 at /data in namespace web
mount 61 at /mnt/source in namespace backup
mount 62 at /mnt/mirror in namespace backup
END

run_quietly 3 demo/snapshots host 22
diff - "$work/printed" <<'END'
Refused:
mount 63 at /mnt/logs in namespace backup is covered by mount 64 at /mnt/logs/old
mount 42 at /var/log/app in namespace web is busy
END

run_quietly 0 --plan demo/snapshots backup 63 host 21
diff - "$work/printed" <<'END'
unmount mount 64 at /mnt/logs/old in namespace backup
unmount mount 63 at /mnt/logs in namespace backup
unmount mount 21 at /srv/data in namespace host
  also mount 41 at /data in namespace web
  also mount 61 at /mnt/source in namespace backup
  also mount 62 at /mnt/mirror in namespace backup
END

run_quietly 3 --plan demo/snapshots host 22
diff - "$work/printed" <<'END'
Refused:
mount 63 at /mnt/logs in namespace backup is covered by mount 64 at /mnt/logs/old
mount 42 at /var/log/app in namespace web is busy
END

run_quietly 0 --plan demo/snapshots
[ ! -s "$work/printed" ]
run 1 --plan demo/snapshots host 20 web 99
grep -q "there is no mount 99 in namespace web" "$work/logged"
run 2 --plan demo/snapshots host 21 web
run 2 --plan demo/snapshots host x

# An error about the folder names it as it was given.
run 1 nosuch host 21
diff - "$work/logged" <<'END'
error: "nosuch": no such file or folder
END

# Takes the path that the error has to name and then the folder, and tries both commands.
blames() {
  for option in "" --plan; do
    run 1 $option "$2" host 21
    grep -qF "error: \"$1\": " "$work/logged" || { cat "$work/logged"; exit 1; }
    [ ! -s "$work/printed" ]
  done
}

# That goes for anything that can't be listed, while an error about an entry names the entry.
mkdir -p "$work/wrong/entry"
mkfifo "$work/pipe"
ln -s nothing "$work/dangling"
ln -s loop "$work/loop"
for folder in no/such/ "" demo/snapshots/host demo/snapshots/host/x "$work/pipe" "$work/dangling" \
  "$work/loop"; do
  blames "$folder" "$folder"
done
blames entry "$work/wrong"

# A capture that failed mustn't hide the busy copy in web.
mkdir "$work/failed"
cp demo/snapshots/host "$work/failed"
: > "$work/failed/web"
run 1 "$work/failed" host 22
grep -q "snapshot web has no mounts" "$work/logged"

# A capture that's saved under a hidden name mustn't go unnoticed.
make_snapshots "$work/hidden"
echo '61 - /mnt - 7 busy' > "$work/hidden/.job"
cp "$work/hidden/web" "$work/hidden/web~"
mkdir "$work/hidden/.git"
printf 'passed over %s\n' .git .job '"web~"' > "$work/passed_over"
run 0 "$work/hidden" host 21
diff "$work/passed_over" "$work/logged"
printed_both_copies

run 0 --plan "$work/hidden" host 21
diff "$work/passed_over" "$work/logged"
run 3 "$work/hidden" host 20
diff "$work/passed_over" "$work/logged"
run 3 --plan "$work/hidden" host 20
diff "$work/passed_over" "$work/logged"

# Nor must a snapshot of which only the backup is left.
rm "$work/hidden/web"
run 1 "$work/hidden" host 21
grep -q 'backup "web~" has no original' "$work/logged"

# What's passed over is named before an unknown mount, but a load that fails only gives its error.
mkdir "$work/backed_up"
echo '21 - /srv 7 - idle' > "$work/backed_up/host"
echo '41 - /data - 7 idle' | tee "$work/backed_up/web" > "$work/backed_up/web~"
run 1 "$work/backed_up" host 99
[ ! -s "$work/printed" ]
diff - "$work/logged" <<'END'
passed over "web~"
error: there is no mount 99 in namespace host
END

rm "$work/backed_up/web"
mkdir "$work/backed_up/web"
run 1 "$work/backed_up" host 99
[ ! -s "$work/printed" ]
diff - "$work/logged" <<'END'
error: "web": it's a folder
END

# Hidden entries and backups are passed over, whatever they are and whatever the folder is called.
edited="$work/.snapshots~"
make_snapshots "$edited"
mkdir "$edited/.git" "$edited/old~"
for name in 'web~' "$(printf '.\377')" "$(printf '\377~')"; do
  sed s/idle/busy/ "$edited/web" > "$edited/$name"
done
printf 'b0VIM 9.0\0\0\0' > "$edited/.host.swp"
for name in old outside "$(printf '\377')"; do echo "1 - / - - idle" > "$edited/$name"; done
: > "$edited/.gitkeep"
mkfifo "$edited/.pipe"
ln -s nothing "$edited/.#host"
ln -s .. "$edited/outside~"
run 0 "$edited" host 21
printed_both_copies
[ "$(grep -c '^passed over' "$work/logged")" = 10 ]

# It's a link's own name that counts, and not its target's.
ln -s 'web~' "$edited/job"
run 3 "$edited" host 21
diff - "$work/printed" <<'END'
Refused:
mount 41 at /data in namespace job is busy
END

# A pipe mustn't hang the load, and a link mustn't lead out of the folder.
mkdir "$work/odd"
echo "1 - / 1 - idle" | tee "$work/outside" > "$work/odd/host"
mkfifo "$work/odd/entry"
run 1 "$work/odd" host 1
grep -q "it's a pipe" "$work/logged"
rm "$work/odd/entry"
ln -s ../outside "$work/odd/entry"
run 1 "$work/odd" host 1
grep -q "access is denied" "$work/logged"

# No other name is passed over, even one that isn't UTF-8, and a link to nothing fails the load.
rm "$work/odd/entry"
for name in 'mnt:[4026531840]' '~job' 'a\b' "$(printf 'a\nb')" "$(printf 'a\377b')"; do
  echo "2 - /copy 1 - busy" > "$work/odd/$name"
done
run 3 "$work/odd" host 1
[ "$(grep -c 'is busy$' "$work/printed")" = 5 ]
ln -s nothing "$work/odd/entry"
run 1 "$work/odd" host 1
grep -q "no such file" "$work/logged"

# A search that was recursive or quadratic wouldn't finish these.
size=300000
mkdir "$work/masters" "$work/peers"
seq $size | awk '{ print $1, "-", "/m", $1 + 1, $1, "idle" }' > "$work/masters/host"
run 0 "$work/masters" host 1
[ "$(grep -c '^mount' "$work/printed")" = $size ]

seq $size | awk '{ print $1, $1 + 1, "/m", 1, "-", "idle" }' > "$work/peers/host"
run 3 "$work/peers" host 1
[ "$(grep -c 'is covered' "$work/printed")" = $((size - 1)) ]

# One more line closes the masters into a loop, and another the parents.
echo "$((size + 1)) - /m 1 $((size + 1)) idle" >> "$work/masters/host"
run 1 "$work/masters" host 1
grep -q "line [0-9]*: the mount's peer group is a slave of itself" "$work/logged"

echo "$((size + 1)) 1 /m - - idle" >> "$work/peers/host"
run 1 "$work/peers" host 1
grep -q "line [0-9]*: the mount is its own ancestor" "$work/logged"
