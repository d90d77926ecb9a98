#!/bin/sh
# Tests the output and exit codes of the built program, $PROGRAM. It runs in an empty folder.
set -eu

# Runs a command, saves what it prints in the files out and err, and checks its exit code.
expect_exit() {
  expected_code=$1
  shift
  code=0
  "$@" > out 2> err || code=$?
  if [ "$code" != "$expected_code" ]; then
    echo "$*: expected exit code $expected_code, but got $code: $(cat err)"
    exit 1
  fi
}

expect_text() {
  grep -qF -- "$2" "$1" || { echo "expected '$2' in $1, but got: $(cat "$1")"; exit 1; }
}

cat > in.txt <<'END'
attributes bounces:int
frame 0
1 0  0 0 0  1 8 0  0
frame 1
1 0  1 4 0  1 0 0  10
END
expect_exit 0 "$PROGRAM" pack in.txt in.splash
expect_exit 0 "$PROGRAM" dump in.splash
diff in.txt out

# A listing can come through a pipe.
cat in.txt | "$PROGRAM" pack /dev/stdin piped.splash
cmp in.splash piped.splash

# One whose writer dies inside a line is refused, and the output stays as it was.
pack_cut() { head -c -2 in.txt | "$PROGRAM" pack /dev/stdin piped.splash; }
expect_exit 1 pack_cut
expect_text err "line 5: this line doesn't end in a newline"
cmp in.splash piped.splash

# The input is recognized under another name.
ln -s in.txt link.txt
expect_exit 2 "$PROGRAM" pack in.txt link.txt
expect_text err 'would overwrite the input'

ln -s in.splash soft.splash
ln in.splash hard.splash
for name in soft.splash hard.splash; do
  expect_exit 2 "$PROGRAM" retime in.splash "$name" --slow 2
  expect_exit 2 "$PROGRAM" retime "$name" in.splash --slow 2
done
cmp in.splash piped.splash

expect_exit 2 "$PROGRAM" pack /dev/stdin in.txt < in.txt
expect_text in.txt 'attributes bounces:int'

# A curve can come through a pipe, and is recognized under another name too.
printf '1 0\n3 1\n' > curve.txt
expect_exit 0 "$PROGRAM" retime in.splash slow.splash --slow 2
cat curve.txt | "$PROGRAM" retime in.splash ramp.splash --curve /dev/stdin
cmp slow.splash ramp.splash
cat curve.txt | "$PROGRAM" plan in.splash /dev/stdin > out
printf '1 0 0.5 recorded\n2 0.5 0.5\n3 1 0.5 recorded\n' | diff - out

mkfifo curve.fifo
timeout 60 sh -c 'cat curve.txt > curve.fifo' &
"$PROGRAM" plan in.splash curve.fifo | diff - out
wait

ln -s curve.txt soft.txt
ln curve.txt hard.txt
for name in soft.txt hard.txt; do
  expect_exit 2 "$PROGRAM" retime in.splash "$name" --curve curve.txt
  expect_exit 2 "$PROGRAM" retime in.splash curve.txt --curve "$name"
done
expect_exit 2 "$PROGRAM" retime in.splash curve.txt --curve /dev/stdin < curve.txt
printf '1 0\n3 1\n' | cmp - curve.txt

# A pipe hides that the output is the curve, but it still isn't a cache.
piped_curve() { cat curve.txt | "$PROGRAM" retime in.splash "$1" --curve /dev/stdin; }
for name in curve.txt soft.txt hard.txt; do
  expect_exit 2 piped_curve "$name"
  expect_text err "$name isn't a cache"
  printf '1 0\n3 1\n' | cmp - "$name"
done

# Nor is a file replaced if it's written once the save has begun, which its hidden file shows.
mkdir late
late_listing() {
  timeout 60 sh -c 'until [ -n "$(ls -A late)" ]; do sleep 0.01; done'
  cp in.txt late/in.txt
  cat in.txt
}
pack_late() { late_listing | "$PROGRAM" pack /dev/stdin late/in.txt; }
expect_exit 2 pack_late
expect_text err "late/in.txt isn't a cache"
cmp in.txt late/in.txt
test "$(ls -A late)" = in.txt

expect_exit 3 "$PROGRAM" retime in.splash ramp.splash --curve .

# A dump that meets damage can't pass for a whole listing, even if its message is in the same pipe.
cp in.splash damaged.splash
printf X | dd of=damaged.splash bs=1 seek=170 conv=notrunc 2> /dev/null
cp damaged.splash before.splash
repack() { "$PROGRAM" dump damaged.splash | "$PROGRAM" pack /dev/stdin damaged.splash; }
expect_exit 1 repack
expect_text err "line 4: this line doesn't end in a newline"
repack_all() { "$PROGRAM" dump damaged.splash 2>&1 | "$PROGRAM" pack /dev/stdin damaged.splash; }
expect_exit 1 repack_all
cmp before.splash damaged.splash

expect_exit 3 "$PROGRAM" dump missing
expect_text err 'no such file or folder'

# Standard output is a file that can't be written, like any other.
onto_full_disk() { "$@" > /dev/full; }
expect_exit 3 onto_full_disk "$PROGRAM" dump in.splash
expect_text err 'standard output: the disk is full'
expect_exit 3 onto_full_disk "$PROGRAM" plan in.splash curve.txt
expect_exit 3 onto_full_disk "$PROGRAM" retime in.splash same.splash
expect_text err 'standard output: the disk is full'
cmp in.splash same.splash

expect_exit 0 "$PROGRAM" --help
expect_text out usage
