#!/bin/sh
# Tries the built program, $PROGRAM, on a real disk. It runs in an empty folder.
set -eu

# Runs a command, saves what it prints in the files out and err, and checks its exit code.
expect_exit() {
  expected_code=$1
  shift
  code=0
  "$PROGRAM" "$@" > out 2> err || code=$?
  if [ "$code" != "$expected_code" ]; then
    echo "$*: expected exit code $expected_code, but got $code: $(cat err)"
    exit 1
  fi
}

expect_text() {
  grep -qF -- "$2" "$1" || { echo "expected '$2' in $1, but got: $(cat "$1")"; exit 1; }
}

expect_mode() {
  [ "$(stat -c %a "$1")" = "$2" ] || { echo "$1 has mode $(stat -c %a "$1"), not $2"; exit 1; }
}

expect_exit 0 --help
expect_text out usage
expect_exit 3 missing status
expect_text err 'no such file or folder'

mkdir -m 1777 sticky
expect_exit 1 sticky open Well --goal 1000
expect_text err 'sticky bit'

# A notice keeps a project out even if it's a broken link or its name isn't UTF-8. Other files don't.
mkdir used
touch "used/$(printf 'caf\351.txt')"
for notice in notice-ama.txt "$(printf 'notice-\351.txt')"; do
  ln -s nowhere "used/$notice"
  expect_exit 1 used open Road --goal 500
  expect_text err 'notices from an earlier project'
  rm "used/$notice"
done
expect_exit 0 used open Road --goal 500

# A member with a strict umask still leaves files that the others can use.
umask 077
mkdir -m 2770 well
expect_exit 0 well open Well --goal 1000
expect_mode well/ledger.json 444
expect_mode well/ledger.lock 666

expect_exit 0 well pledge Adébáyọ̀ 400 --if 'Kofi Mensah'
expect_exit 0 well pledge Esi 100 --unconditional

# While another process has either lock, a withdrawal waits, and a kill then leaves no trace.
for locked in well well/ledger.lock; do
  code=0
  flock "$locked" timeout -s KILL 0.5 "$PROGRAM" well withdraw esi > out || code=$?
  [ "$code" = 137 ] || { echo "a withdrawal didn't wait for the lock on $locked"; exit 1; }
done

# A withdrawal isn't carried out in a folder that was swapped for a copy while it waited. Once it
# holds the folder's lock, it's waiting for the file's.
ln -s well link
for path in well link; do
  exec 9< well/ledger.lock
  flock 9
  (exec 9<&-; expect_exit 3 "$path" withdraw esi) &
  timeout 30 sh -c 'while flock -n well true; do sleep 0.01; done'
  mv well old
  cp -a old well
  exec 9<&-
  wait $!
  expect_text err 'the folder has moved'
  cmp old/ledger.json well/ledger.json
  rm -r old
done
expect_exit 0 link status
expect_text out 'esi: 100.00: supported'

# An open project isn't stopped by a pipe, or by a poster that's huge or has an odd name.
mkfifo well/notice-pipe.txt
truncate -s 64G "well/$(printf 'notice-\351.txt')"
expect_exit 0 well status
rm well/notice-*
cp well/ledger.json backup.json

# Links that a member has planted are replaced, and not followed.
echo private > victim
ln -s ../victim well/notice-esi.txt
ln -s ../victim well/.draft
expect_exit 0 well pledge 'kofi mensah' 500 --if ADÉBÁYỌ̀=400
expect_text out 'sealed, with 1,000.00'
expect_text victim private
expect_text well/notice-esi.txt 'You owe 100.00.'
expect_text 'well/notice-kofi mensah.txt' 'You owe 500.00.'
expect_mode well/notice-esi.txt 444
expect_exit 1 well withdraw esi

# Putting back a copy of the ledger doesn't undo the seal.
mv -f backup.json well/ledger.json
expect_exit 3 well withdraw esi
expect_text err 'the ledger is older than the notices'

# Output that's lost doesn't undo the request, and isn't taken for a success or a refusal.
mkdir road
expect_exit 0 road open Road --goal 10
code=0
"$PROGRAM" road pledge ama 1 --unconditional > /dev/full 2> err || code=$?
[ "$code" = 101 ] || { echo "lost output gave exit code $code"; exit 1; }
expect_exit 0 road status
expect_text out 'ama: 1.00: supported'

# The longest name still fits in a notice's file name.
longest=$(printf '%0244d' 0)
mkdir roof
expect_exit 0 roof open Roof --goal 1
expect_exit 0 roof pledge "$longest" 1 --unconditional
expect_text "roof/notice-$longest.txt" 'You owe 1.00.'

# So does the longest that's typed with curly apostrophes, which is three times the size.
mkdir wall
expect_exit 0 wall open Wall --goal 1
expect_exit 0 wall pledge "$(echo "$longest" | sed "s/0/’/g")" 1 --unconditional
expect_text "wall/notice-$(echo "$longest" | tr 0 "'").txt" 'You owe 1.00.'
