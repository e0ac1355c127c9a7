#!/bin/sh
# Tests the output and exit codes of the built program, $PROGRAM. It runs in an empty folder.
set -eu

# Runs a command, saves what it prints in the files out and err, and checks its exit code.
expect_exit() {
  expected_code=$1
  shift
  code=0
  "$@" > out 2> err || code=$?
  if [ "$code" != "$expected_code" ]; then
    echo "$*: expected exit code $expected_code, but got $code: $(cat err)"
    exit 1
  fi
}

expect_text() {
  grep -qF -- "$2" "$1" || { echo "expected '$2' in $1, but got: $(cat "$1")"; exit 1; }
}

mkdir m
for name in 1985.12.3a.jpg 1985.12.4.jpg; do echo "$name" > "m/$name"; done
printf 'former,new\n1985.12.3,1985.12.4\n1985.12.4,1985.12.3\n' > swap.csv

expect_exit 0 "$PROGRAM" plan m swap.csv
expect_text out 'file 1985.12.3a.jpg -> 1985.12.4a.jpg'

expect_exit 2 "$PROGRAM" plan m missing.csv
expect_text err 'no such file or folder'

expect_exit 0 "$PROGRAM" --help
expect_text out usage

expect_exit 0 "$PROGRAM" apply m swap.csv
expect_text m/1985.12.4a.jpg 1985.12.3a.jpg
expect_text m/1985.12.3.jpg 1985.12.4.jpg
expect_text m/former-numbers.csv ',1,1985.12.3a,1985.12.4a,followed its parent'

# A job stays unfinished until its warning of a later number has been written.
mkdir reports
touch 'reports/Report 1985.12.3.pdf'
expect_exit 3 sh -c '"$PROGRAM" apply reports swap.csv --without-files 2> /dev/full'
expect_exit 0 "$PROGRAM" finish reports
expect_text err 'Report 1985.12.3.pdf will still mention 1985.12.3, which becomes 1985.12.4'

# A subfolder is refused by where it really is, even below a name that isn't UTF-8.
outer=$(printf 'mus\351e')
mv m "$outer"
mkdir "$outer/img"
ln -s "$outer/img" link
expect_exit 1 "$PROGRAM" status link
expect_text err 'a collection with its own history'
cd "$outer/img"
expect_exit 1 "$PROGRAM" status .
expect_text err 'a collection with its own history'
