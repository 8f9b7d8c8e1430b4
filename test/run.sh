#!/bin/sh
# Tests the output and exit codes of the built program, $PROGRAM. It runs in an empty folder.
set -eu

# Runs a command, saves what it prints in the files out and err, and checks its exit code.
expect_exit() {
  expected_code=$1
  shift
  code=0
  "$@" > out 2> err || code=$?
  if [ "$code" != "$expected_code" ]; then
    echo "$*: expected exit code $expected_code, but got $code: $(cat err)"
    exit 1
  fi
}

# Checks that a file holds exactly the given lines.
expect_lines() {
  file=$1
  shift
  printf '%s\n' "$@" | diff - "$file"
}

cat > s.txt <<END
scan east 0 ok r=100:1
scan east 0 ok r=100:1
parse east r 100:1 0 ok Ruiz 55
END
expect_exit 0 "$PROGRAM" --interval 0 s.txt
expect_lines out 'east/r 1 100:1 published Ruiz 55' 'total 1 published 1'
test ! -s err

# On the real clock too, an answer exactly at the deadline is late.
echo 'publish east r 100:1 200 ok' >> s.txt
expect_exit 1 "$PROGRAM" --interval 0 --deadline 200 s.txt
expect_lines out 'east/r 1 100:1 unpublished' 'total 1 published 0'
expect_lines err incomplete

mkdir folder
for path in 'no such file' folder ''; do
  expect_exit 2 "$PROGRAM" "$path"
  expect_lines err "unreadable: $path"
  test ! -s out
done

expect_exit 2 "$PROGRAM" --help
expect_lines err 'bad option: --help'
