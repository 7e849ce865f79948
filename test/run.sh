#!/bin/sh
# Tests the output and exit codes of the built program, $PROGRAM. It runs in an empty folder.
set -eu

# Runs a command, saves what it prints in the files out and err, and checks its exit code.
expect_exit() {
  expected_code=$1
  shift
  code=0
  "$@" > out 2> err || code=$?
  if [ "$code" != "$expected_code" ]; then
    echo "$*: expected exit code $expected_code, but got $code: $(cat err)"
    exit 1
  fi
}

expect_text() {
  grep -qF -- "$2" "$1" || { echo "expected '$2' in $1, but got: $(cat "$1")"; exit 1; }
}

cp "$(dirname "$0")/../examples/ardra.json" .
expect_exit 0 "$PROGRAM" ardra.json --to 1
expect_text out Ardra
expect_text eclipse.svg "</svg>"

# The world file is spared under any other name that it has.
cp ardra.json original
ln -s ardra.json soft.svg
ln ardra.json hard.svg
for arguments in "ardra.json -o soft.svg" "ardra.json -o hard.svg" "soft.svg -o ardra.json"; do
  expect_exit 2 "$PROGRAM" $arguments --to 1
  expect_text err 'would overwrite the world file'
  cmp ardra.json original
done

# A list that's lost doesn't pass for a whole one.
if [ -w /dev/full ]; then
  expect_exit 3 sh -c '"$PROGRAM" ardra.json --to 1 > /dev/full'
  expect_text err 'the list is incomplete'
fi

# However the two outputs are named, either both are whole, or the command is refused.
"$PROGRAM" ardra.json --to 1 --still -o whole.svg | sed '$d' > whole.txt
ln -s out link.svg
for picture in out ./out link.svg /dev/stdout /dev/fd/1; do
  expect_exit 2 "$PROGRAM" ardra.json --to 1 -o $picture
  expect_text err 'the list is printed there'
  test ! -s out
done

expect_exit 2 sh -c '"$PROGRAM" ardra.json --to 1 > eclipse.svg'
"$PROGRAM" ardra.json --to 1 -o /dev/stdout 2> err | cat > out
expect_text err 'the list is printed there'
test ! -s out

"$PROGRAM" ardra.json --to 1 --still -o /dev/fd/3 3>&1 > out | cmp - whole.svg
sed '$d' out | cmp - whole.txt
expect_exit 0 sh -c '"$PROGRAM" ardra.json --to 1 -o /dev/null > /dev/null'

# The staged world is kept apart from the other three under any name, even one for a file that
# doesn't exist yet. A refusal leaves every file as it was.
stage="ardra.json --stage Velmar --year 12 --day 100 --still"
mkdir folder
ln -s folder linked
ln -s new.svg dangling
ln -s dangling further
ln -s ../new.svg folder/up
ln whole.svg twin.svg
files() { ls -A . folder; cksum ardra.json whole.svg eclipse.svg; }
before=$(files)
while IFS='|' read -r arguments complaint; do
  expect_exit 2 "$PROGRAM" $stage $arguments
  expect_text err "$complaint"
  test ! -s out
  test "$(files)" = "$before"
done <<END
--save soft.svg|overwrite the world file
--save hard.svg|overwrite the world file
--save new.json -o soft.svg|overwrite the world file
--save twin.svg -o whole.svg|overwrite the picture
--save folder/../new.svg -o new.svg|overwrite the picture
--save linked/new.svg -o folder/new.svg|overwrite the picture
--save dangling -o new.svg|overwrite the picture
--save new.svg -o further|overwrite the picture
--save linked/up -o further|overwrite the picture
--save out|the list is printed there
--save link.svg|the list is printed there
--save /dev/stdout|the list is printed there
--save /dev/fd/1|the list is printed there
--save new.json -o /dev/stdout|the list is printed there
END

# Unlike the picture, it can't share a device with the list.
expect_exit 2 sh -c '"$PROGRAM" "$@" --save /dev/null > /dev/null' sh $stage
expect_text err 'the list is printed there'

expect_exit 0 "$PROGRAM" $stage --save dangling
expect_text new.svg '"node_degrees": 15.202324'
cat ardra.json | "$PROGRAM" /dev/stdin ${stage#* } --save /dev/fd/3 3>&1 > out | cmp - new.svg
expect_exit 3 "$PROGRAM" $stage --save folder
expect_text err "the staged world wasn't saved"

expect_exit 2 "$PROGRAM" missing --to 1
expect_text err 'no such file or folder'

expect_exit 0 "$PROGRAM" --help
expect_text out usage
