#!/bin/sh
# Tests the output and exit codes of the built program, $PROGRAM. It runs in an empty folder.
set -eu

# Runs a command, saves what it prints in the files out and err, and checks its exit code.
expect_exit() {
  expected_code=$1
  shift
  code=0
  "$@" > out 2> err || code=$?
  if [ "$code" != "$expected_code" ]; then
    echo "$*: expected exit code $expected_code, but got $code: $(cat err)"
    exit 1
  fi
}

expect_text() {
  grep -qF -- "$2" "$1" || { echo "expected '$2' in $1, but got: $(cat "$1")"; exit 1; }
}

examples=$(dirname "$0")/../examples

expect_exit 0 "$PROGRAM" "$examples/packaging.plan"
expect_text out 'The cycle is 10000 us long'
mv out first
expect_exit 0 "$PROGRAM" - < "$examples/packaging.plan"
diff first out

sed 's/within 600us/within 519us/' "$examples/packaging.plan" > tight.plan
expect_exit 1 "$PROGRAM" tight.plan
expect_text out 'chain cut within 519us'

# No gap holds a long message and a short one, or three short ones, so there's a gap too few. But
# showing that takes too long.
{
  echo 'message fast every 100us takes 10us'
  for n in $(seq 10); do echo "message long$n every 2ms takes 60us"; done
  for n in $(seq 21); do echo "message short$n every 2ms takes 31us"; done
} > hard.plan
expect_exit 3 "$PROGRAM" hard.plan --effort 1
expect_text out 'No table was found, but one may exist'
expect_text out 'every 2000us takes'
mv out first
sed 's/$/ at 0us/' hard.plan > running.plan
expect_exit 3 "$PROGRAM" hard.plan --effort 1 --keep running.plan
diff first out

# The effort runs out before any of these has been in another's way.
{
  printf 'controller a\ncontroller b\ntask lone on b every 1ms takes 1us\n'
  seq 20000 | sed 's/.*/task t& on a every 1s takes 1us/'
} > many.plan
expect_exit 3 "$PROGRAM" many.plan --effort 3
printf '%s\n' 'No table was found, but one may exist.' 'A higher --effort searches for longer.' |
  diff - out

# So many of these overlap that the fewest moves can't be settled.
for n in $(seq 0 59); do
  echo "message m$n every $((1 << n % 3))ms takes $((20 + n % 7))us at $((n * n * 37 % 1000))us"
done > running.plan
sed 's/ at .*//' running.plan > loose.plan
expect_exit 0 "$PROGRAM" loose.plan --effort 1 --keep running.plan
diff /dev/null err
grep 'Fewer moves may be enough' out > warning
expect_exit 0 "$PROGRAM" loose.plan --effort 1 --keep running.plan --runs
diff warning err
if grep -v -e '^cycle' -e '^place' -e '^network' out; then exit 1; fi

expect_exit 2 "$PROGRAM" missing
expect_text err 'no such file or folder'

expect_exit 0 "$PROGRAM" --help
expect_text out usage
