#!/bin/sh
# Runs the built program, $PROGRAM, on a real disk. It starts in an empty folder.
set -eu

# Runs a command, saves what it prints in the file out, and checks its exit code.
expect_exit() {
  expected_code=$1
  shift
  code=0
  "$@" > out 2>&1 || code=$?
  if [ "$code" != "$expected_code" ]; then
    echo "$*: expected exit code $expected_code, but got $code: $(cat out)"
    exit 1
  fi
}

expect_text() {
  grep -qF -- "$1" out || { echo "expected '$1', but got: $(cat out)"; exit 1; }
}

unset DIBS_REGISTRY
mkdir registry bridge tunnel
expect_exit 2 "$PROGRAM" track bridge
expect_text DIBS_REGISTRY

export DIBS_REGISTRY="$PWD/registry"
expect_exit 0 "$PROGRAM" track bridge tunnel
expect_text "tracking $(pwd -P)/bridge"

ann() { DIBS_USER=ann "$PROGRAM" "$@"; }
bob() { DIBS_USER=bob "$PROGRAM" "$@"; }

expect_anns() {
  expect_exit 1 bob reserve "$1"
  expect_text 'reserved by ann'
}

# Like the firm's editor, sed -i saves by renaming a new file over the old one.
save() { sed -i '$a one more line' "$1"; }

# One drawing has three paths, and a copy of it is free.
echo deck > bridge/deck.dwg
ln bridge/deck.dwg tunnel/deck.dwg
ln -s ../bridge/deck.dwg tunnel/current.dwg
expect_exit 0 ann reserve tunnel/current.dwg
cp -p bridge/deck.dwg bridge/copy.dwg
expect_anns bridge/deck.dwg
expect_anns tunnel/deck.dwg
expect_exit 0 bob reserve bridge/copy.dwg

# A save splits the hard links, and both halves are protected until Ann decides.
save bridge/deck.dwg
expect_exit 0 bob status
expect_text 'a save has split'
expect_anns bridge/deck.dwg
expect_anns tunnel/deck.dwg
expect_exit 0 ann decide bridge/deck.dwg

# The split outlasts that, until she separates the stale side.
expect_anns tunnel/deck.dwg
expect_exit 1 ann check tunnel/deck.dwg
expect_text "stale, since $(pwd -P)/bridge/deck.dwg has changed"
expect_exit 0 ann separate tunnel/deck.dwg
expect_exit 0 bob check tunnel/deck.dwg

# A save through the symbolic link puts a file in its place.
save tunnel/current.dwg
expect_anns tunnel/current.dwg
expect_text 'a save has split'
expect_exit 0 ann decide bridge/deck.dwg
expect_exit 0 ann separate tunnel/current.dwg

# The folder is renamed and the drawing saved, with no run in between.
mkdir bridge/draft
mv bridge/deck.dwg bridge/draft
expect_anns bridge/draft/deck.dwg
mv bridge/draft bridge/final
save bridge/final/deck.dwg
expect_anns bridge/final/deck.dwg

# On ext4, the next new file gets the inode that a save has just freed. Its birth comes in a later tick.
sleep 0.1
save bridge/final/deck.dwg
echo unrelated > bridge/final/pier.dwg
if [ "$(stat -c %W bridge/final/pier.dwg)" != 0 ]; then
  expect_exit 0 bob check bridge/final/pier.dwg
fi

# A drawing is saved, and issued over last month's.
echo arch > bridge/arch.dwg
echo "last month's arch" > tunnel/arch.dwg
echo wall > tunnel/wall.dwg
expect_exit 0 ann reserve bridge/arch.dwg
save bridge/arch.dwg
mv bridge/arch.dwg tunnel/arch.dwg
expect_anns tunnel/arch.dwg
expect_exit 0 ann decide tunnel/arch.dwg

# It's moved over a neighbor and then saved, which on ext4 gives it the neighbor's inode.
if [ "$(stat -c %W tunnel/wall.dwg)" != 0 ]; then
  sleep 0.1
  mv tunnel/arch.dwg tunnel/wall.dwg
  save tunnel/wall.dwg
  expect_anns tunnel/wall.dwg
  expect_exit 0 ann decide tunnel/wall.dwg
fi

# A drawing is copied and taken out of the folders. When it comes back, it's still reserved.
echo ramp > bridge/ramp.dwg
if [ "$(stat -c %W bridge/ramp.dwg)" != 0 ]; then
  expect_exit 0 ann reserve bridge/ramp.dwg
  cp bridge/ramp.dwg tunnel/spare.dwg
  mv bridge/ramp.dwg away.dwg
  expect_anns tunnel/spare.dwg
  mv away.dwg bridge/slope.dwg
  expect_anns bridge/slope.dwg
  expect_exit 0 bob status
  expect_text 'slope.dwg (back in the tracked folders)'
  expect_exit 0 ann decide bridge/slope.dwg
  expect_exit 0 bob check tunnel/spare.dwg
fi

# Two projects are moved as mv does between disks, and a run comes in the middle.
mkdir -p bridge/east bridge/west
echo east > bridge/east/plan.dwg
echo west > bridge/west/plan.dwg
expect_exit 0 ann reserve bridge/east/plan.dwg
cp -a bridge/east tunnel
expect_exit 0 bob check tunnel/east/plan.dwg
cp -a bridge/west tunnel
rm -r bridge/east bridge/west
expect_anns tunnel/east/plan.dwg
expect_text 'and the missing'
expect_exit 0 bob check tunnel/west/plan.dwg
expect_exit 0 ann decide tunnel/east/plan.dwg

# However its output is lost, a command still warns of a split.
to_full_disk() { "$@" > /dev/full; }
to_nowhere() { "$@" >&-; }
to_closed_pipe() (exec 3<> pipe > pipe 3<&-; "$@")
mkfifo pipe
echo stair > bridge/stair.dwg
for loss in "2 to_full_disk" "2 to_nowhere" "141 to_closed_pipe"; do
  ln -f bridge/stair.dwg tunnel/stair.dwg
  expect_exit 0 ann reserve bridge/stair.dwg
  save bridge/stair.dwg
  for command in status "track bridge" "check bridge/stair.dwg" "reserve bridge/stair.dwg" \
    "decide bridge/stair.dwg"; do
    expect_exit $loss ann $command
    expect_text 'a save has split'
  done
done

# A name needn't be UTF-8.
odd=$(printf 'tunnel/\377 odd.dwg')
mv bridge/final/deck.dwg "$odd"
expect_anns "$odd"
save "$odd"
expect_anns "$odd"

# Without DIBS_USER, the account holds it.
expect_exit 0 env -u DIBS_USER "$PROGRAM" reserve bridge/final/pier.dwg
grep -qF -e "for $(id -un) " -e "for uid:$(id -u) " out

# Of twelve people who ask at once under different names, exactly one gets the drawing.
echo contested > bridge/race0.dwg
for n in $(seq 12); do ln bridge/race0.dwg "tunnel/race$n.dwg"; done
for n in $(seq 12); do
  DIBS_USER="drafter$n" "$PROGRAM" reserve "tunnel/race$n.dwg" > "race$n" 2>&1 &
done
wait
[ "$(cat race* | grep -c '^reserved ')" = 1 ]
[ "$(cat race* | grep -c ': reserved by drafter')" = 11 ]

# Bob keeps asking while Ann's editor keeps saving. He may be told to try again, but never gets it.
echo busy > bridge/busy.dwg
expect_exit 0 ann reserve bridge/busy.dwg
(for n in $(seq 400); do save bridge/busy.dwg; done; touch finished) &
until [ -e finished ]; do
  if bob reserve bridge/busy.dwg > out 2>&1; then
    echo "Bob got Ann's drawing"
    wait
    exit 1
  fi
  grep -q -e 'reserved by ann' -e 'Try again' out || { cat out; wait; exit 1; }
done
wait
expect_exit 0 ann check bridge/busy.dwg

# A backup that has dropped out is an earlier version, which takes a time of birth to know again.
mkdir bridge/ramp
echo ramp > bridge/ramp/ramp.dwg
expect_exit 0 ann reserve bridge/ramp/ramp.dwg
sed -i.old '$a one more line' bridge/ramp/ramp.dwg
expect_anns bridge/ramp/ramp.dwg.old
expect_exit 0 bob ignore '*.old'
expect_exit 0 bob status
if grep -F ramp.dwg.old out; then exit 1; fi
expect_exit 0 bob unignore '*.old'
expect_anns bridge/ramp/ramp.dwg.old

# A byte that isn't UTF-8 is one character, in a name and in a pattern.
expect_exit 0 bob ignore '?.one' "$(printf '\377*.two')"
for leaf in 'é.one' "$(printf '\377.one')" "$(printf '\377.two')"; do
  echo backup > "bridge/ramp/$leaf"
  expect_exit 2 bob check "bridge/ramp/$leaf"
  expect_text ': ignored'
done
