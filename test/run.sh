#!/bin/sh
# Tests the output and exit codes of the built program, $PROGRAM.
set -eu
. "$(dirname "$0")/helpers.sh"

printf 'board 6 x 4\nmirrors 1\nsource a\nscreen b\nbeam a -> b\nspacing a -> b 7\n' > plan
expect_exit 0 "$PROGRAM" plan -o saved.svg
expect_exit 0 "$PROGRAM" plan
cmp saved.svg out
expect_text out "class='mirror'"

# The plan is safe from --out under any name, and when it comes as standard input.
cp plan original
ln -s plan link
expect_exit 2 "$PROGRAM" plan -o link
expect_exit 2 "$PROGRAM" -o plan < plan
expect_exit 2 "$PROGRAM" - -o link < plan
cat plan | expect_exit 2 "$PROGRAM" -o plan
expect_text err 'would overwrite a plan'
cmp plan original
expect_exit 0 "$PROGRAM" -o redirected.svg < plan
expect_exit 0 "$PROGRAM" -o redirected.svg < plan
cmp saved.svg redirected.svg

# Looking for a plan at --out doesn't wait for a pipe, or get in the way of standard output.
mkfifo pipe
timeout 20 cat pipe > piped.svg &
expect_exit 0 timeout 20 "$PROGRAM" plan -o pipe
wait
cmp saved.svg piped.svg
expect_exit 0 "$PROGRAM" plan -o /dev/stdout
cmp saved.svg out

sed 's/mirrors 1/mirrors 0/' plan > short
expect_advice 'it would fit with 1 mirror, 1 more than you own' short
expect_text err 'no way to fit the beam a -> b'

expect_exit 2 "$PROGRAM" missing
expect_text err 'no such file or folder'

expect_exit 0 "$PROGRAM" --help
expect_text out usage
