#!/bin/sh
# Tests the output and exit codes of the built program, $PROGRAM. It runs in an empty folder.
set -eu

# Runs a command, saves what it prints in the files out and err, and checks its exit code.
expect_exit() {
  expected_code=$1
  shift
  code=0
  "$@" > out 2> err || code=$?
  if [ "$code" != "$expected_code" ]; then
    echo "$*: expected exit code $expected_code, but got $code: $(cat err)"
    exit 1
  fi
}

expect_text() {
  grep -qF -- "$2" "$1" || { echo "expected '$2' in $1, but got: $(cat "$1")"; exit 1; }
}

printf 'v 0 0 0\nv 23 0 0\nv 0 23 0\nf 1 2 3\n' > part.obj
expect_exit 0 "$PROGRAM" encode part.obj part.mpc --tolerance 1
expect_exit 0 "$PROGRAM" decode part.mpc back.obj
diff part.obj back.obj

ln -s part.obj link
expect_exit 2 "$PROGRAM" encode part.obj link --tolerance 1
expect_text err 'would overwrite the input'
diff part.obj back.obj

# A name needn't be UTF-8, and whatever is listed can be taken out, with the option in any place.
printf 'v 0 0 0\nv 23 0 0\nv 0 23 0\no -\377\364\217\273\277\nf 1 2 3\n' > named.obj
expect_exit 0 "$PROGRAM" encode --quiet named.obj named.mpc --tolerance 1
expect_exit 0 "$PROGRAM" list named.mpc
printf '1\t-\\xff\364\217\273\277\n' | cmp - out
expect_exit 0 "$PROGRAM" decode --part "$(cut -f 2 out)" named.mpc named_back.obj
cmp named.obj named_back.obj

# Nor need a file's name be UTF-8 to ask for STL.
stl=$(printf '\377.Stl')
expect_exit 0 "$PROGRAM" decode named.mpc "$stl"
expect_exit 0 "$PROGRAM" encode "$stl" again.mpc --tolerance 1
expect_text out '1 triangles, 134 bytes'

expect_exit 2 "$PROGRAM" decode missing back.obj
expect_text err 'no such file or folder'

expect_exit 0 "$PROGRAM" --help
expect_text out usage
