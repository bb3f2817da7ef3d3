#!/bin/sh
# Tests the output and exit codes of the built program, $PROGRAM. It runs in an empty folder.
set -eu

examples=$(dirname "$0")/../examples

# Runs a command, saves what it prints in the files out and err, and checks its exit code.
expect_exit() {
  expected_code=$1
  shift
  code=0
  "$@" > out 2> err || code=$?
  if [ "$code" != "$expected_code" ]; then
    echo "$*: expected exit code $expected_code, but got $code: $(cat err)"
    exit 1
  fi
}

expect_text() {
  grep -qF -- "$2" "$1" || { echo "expected '$2' in $1, but got: $(cat "$1")"; exit 1; }
}

expect_exit 1 "$PROGRAM" "$examples/heating-grant.txt" -o grant.svg
expect_text grant.svg '</svg>'
expect_text err 'passes Français but fails English'

expect_exit 0 "$PROGRAM" < "$examples/late-appeal.txt"
expect_text err 'The versions are equivalent'
expect_text out '</svg>'

# However the provision is read, and whatever -o calls it, it isn't replaced.
cp "$examples/heating-grant.txt" provision
cp "$examples/tenancy.txt" other
ln -s provision soft
ln provision hard
for name in provision ./provision soft hard; do
  for command in \
    '"$PROGRAM" provision -o "$0"' \
    '"$PROGRAM" soft -o "$0"' \
    '"$PROGRAM" -o "$0" < provision' \
    'cat provision | "$PROGRAM" -o "$0"' \
    'cat provision | "$PROGRAM" /dev/stdin -o "$0"'
  do
    expect_exit 2 sh -c "$command" "$name"
    expect_text err 'the picture would replace the provision'
    cmp "$name" "$examples/heating-grant.txt"
  done

  for command in \
    'sed "s/$/ /" provision | "$PROGRAM" -o "$0"' \
    '"$PROGRAM" other -o "$0"' \
    '"$PROGRAM" other -o "$0" >> provision'
  do
    expect_exit 2 sh -c "$command" "$name"
    expect_text err "\"$name\" wasn't replaced"
    cmp "$name" "$examples/heating-grant.txt"
  done
done

# -o may name a pipe, which mustn't be read.
mkfifo pipe
timeout 20 cat pipe > piped.svg &
expect_exit 1 timeout 20 "$PROGRAM" -o pipe < provision
wait
cmp piped.svg grant.svg

# So may a device. A standard stream is added to, even if it goes to a file that's no picture.
expect_exit 1 "$PROGRAM" provision -o /dev/null
ln -s /dev/stdout stream
for name in /dev/stdout /dev/stderr /dev/fd/1 /dev/fd/2 /proc/self/fd/1 /proc/self/fd/2 stream; do
  echo earlier > log
  expect_exit 1 sh -c '"$PROGRAM" provision -o "$0" >> log 2>&1' "$name"
  expect_text log earlier
  expect_text log '</svg>'
done

# But it isn't added to if that file is the provision.
expect_exit 2 sh -c '"$PROGRAM" provision -o /dev/stdout >> provision'
expect_text err 'the picture would replace the provision'
cmp provision "$examples/heating-grant.txt"

expect_exit 2 "$PROGRAM" missing
expect_text err 'no such file or folder'

expect_exit 0 "$PROGRAM" --help
expect_text out 'up to 20 labels'
