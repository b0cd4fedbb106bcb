#!/bin/sh
# Tests the output and exit codes of the built program, $PROGRAM. It runs in an empty folder.
set -eu

# Runs a command, saves what it prints in the files out and err, and checks its exit code.
expect_exit() {
  expected_code=$1
  shift
  code=0
  "$@" > out 2> err || code=$?
  if [ "$code" != "$expected_code" ]; then
    echo "$*: expected exit code $expected_code, but got $code: $(cat err)"
    exit 1
  fi
}

expect_text() {
  grep -qF -- "$2" "$1" || { echo "expected '$2' in $1, but got: $(cat "$1")"; exit 1; }
}

# The folders above this one may be closed or not, so the counts are measured from theirs.
above=0
folder=$(pwd -P)
while :; do
  [ $((0$(stat -c %a "$folder") & 1)) = 1 ] || above=$((above + 1))
  [ "$folder" != / ] || break
  folder=$(dirname "$folder")
done
here=$(pwd -P)

umask 022
mkdir -p comp/closed/inner comp/enter-only
touch comp/closed/inner/deep comp/closed/inner/linked comp/closed/stray
ln comp/closed/inner/linked comp/enter-only/weak
ln comp/closed/stray outside
ln -s closed/inner comp/shortcut
mkfifo comp/pipe
chmod 750 comp/closed
chmod 754 comp/closed/inner
chmod 711 comp/enter-only

expect_exit 1 "$PROGRAM" comp --all
expect_text out "3 sensitive files"
expect_text out " $((above + 2))  $here/comp/closed/inner/deep "
expect_text out " $above  $here/comp/enter-only/weak "
expect_text out "also $here/comp/closed/inner/linked "
expect_text out "unknown  $here/comp/closed/stray "

expect_exit 2 "$PROGRAM" missing
expect_text err 'no such file or folder'

expect_exit 0 "$PROGRAM" --help
expect_text out usage
