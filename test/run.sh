#!/bin/sh
# Runs the built program, $PROGRAM, in an empty folder.
set -eu

# Runs the program, saves what it prints in the files out and err, and checks its exit code.
expect_exit() {
  expected_code=$1
  shift
  code=0
  "$PROGRAM" "$@" > out 2> err || code=$?
  if [ "$code" != "$expected_code" ]; then
    echo "$*: expected exit code $expected_code, but got $code: $(cat out err)"
    exit 1
  fi
}

expect_text() {
  grep -qF -- "$2" "$1" || { echo "expected '$2' in $1, but got: $(cat "$1")"; exit 1; }
}

expect_exit 0 --help
expect_text out usage

mkdir empty
expect_exit 2 repair empty
expect_text err "there's no store"

# This is the session in README.md.
expect_exit 0 sample demo
expect_exit 3 repair demo
expect_text out 'generation 1 kept'
expect_exit 0 show demo
diff out - <<END
generation 1, next number 6
2 2f07f700b6cd seen "travel"
3 de1ef6c22882 "work"
END

expect_exit 0 repair demo --delete 3
expect_text out 'deleted: message 3'
expect_exit 0 compact demo
expect_text out 'store: 2 deleted messages removed, 211 bytes'

# Without the index or the store's end, the generation is raised.
expect_exit 0 sample raised
expect_exit 3 repair raised
rm raised/index
truncate -s -1 raised/store
expect_exit 1 repair raised
expect_text out 'clients must download everything again'
expect_exit 0 show raised
expect_text out '1 2f07f700b6cd seen "travel"'
expect_text out '2 de1ef6c22882 "work"'

# A mailbox is left alone if any of its files is a symbolic link.
for name in store journal index; do
  expect_exit 0 sample "box-$name"
  mv "box-$name/$name" "box-$name/real"
  ln -s real "box-$name/$name"
  cksum "box-$name"/* > before
  expect_exit 2 repair "box-$name"
  expect_text err link
  expect_exit 2 compact "box-$name"
  expect_text err link
  cksum "box-$name"/* | diff before -
done

# A rebuilt index or journal is no easier to read than the store, and one that's there keeps its mode.
expect_mode() {
  ls -l "$1" > out
  expect_text out "$2"
}

umask 022
expect_exit 0 sample private
expect_exit 3 repair private
for modes in 600:-rw------- 660:-rw-rw---- 440:-rw-r-----; do
  chmod "${modes%:*}" private/store
  rm private/index
  expect_exit 3 repair private
  expect_mode private/index "${modes#*:}"
  rm private/journal
  expect_exit 3 repair private
  expect_mode private/journal "${modes#*:}"
done

chmod 604 private/index private/journal
expect_exit 0 repair private
expect_mode private/index -rw----r--
: > private/journal
expect_exit 3 repair private
expect_text out 'changes restored for 3 messages'
expect_mode private/journal -rw----r--

# A compaction keeps each file's mode, and what it sets aside is no easier to read than the store.
expect_exit 0 sample compacted
printf torn >> compacted/journal
expect_exit 3 repair compacted
chmod 440 compacted/store
chmod 666 compacted/journal
chmod 604 compacted/index
expect_exit 0 compact compacted
expect_mode compacted/store -r--r-----
expect_mode compacted/journal -rw-rw-rw-
expect_mode compacted/index -rw----r--
expect_mode compacted/damaged/store-397 -r--r-----
expect_mode compacted/damaged/journal-583 -r--r-----
ls -ld compacted/damaged > out
expect_text out drwx------

# It sets nothing aside through a symbolic link.
expect_exit 0 sample linked
expect_exit 3 repair linked
cksum linked/* > before
ln -s ../empty linked/damaged
expect_exit 2 compact linked
rm linked/damaged
cksum linked/* | diff before -
[ -z "$(ls -A empty)" ] && [ "$(ls -A linked | wc -l)" = 3 ] || { echo "files were left"; exit 1; }

# A repair whose report is lost has still been made.
expect_exit 0 sample unreported
code=0
"$PROGRAM" repair unreported > /dev/full 2> err || code=$?
[ "$code" = 4 ] || { echo "expected exit code 4, but got $code"; exit 1; }
expect_exit 0 repair unreported
code=0
"$PROGRAM" compact unreported > /dev/full 2> err || code=$?
[ "$code" = 4 ] || { echo "expected exit code 4, but got $code"; exit 1; }
expect_exit 0 compact unreported
expect_text out 'nothing to compact'

# A repair and a compaction wait for the lock that a mail server takes.
expect_exit 0 sample locked
for command in 3:repair 0:compact; do
  cksum locked/* > before
  exec 9< locked
  python3 -c 'import fcntl; fcntl.flock(9, fcntl.LOCK_EX)'
  (exec 9<&-; expect_exit "${command%:*}" "${command#*:}" locked) &
  sleep 1
  cksum locked/* | diff before -
  exec 9<&-
  wait $!
done
