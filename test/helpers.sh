# The checks that the scripts share. Each script runs in an empty folder, with the built program in
# $PROGRAM. This file has no #! line, so that it isn't run as a test.

# Runs a command, saves what it prints in the files out and err, and checks its exit code.
expect_exit() {
  expected_code=$1
  shift
  code=0
  "$@" > out 2> err || code=$?
  if [ "$code" != "$expected_code" ]; then
    echo "$*: expected exit code $expected_code, but got $code: $(cat err)"
    exit 1
  fi
}

# Checks that a file has some text.
expect_text() {
  grep -qF -- "$2" "$1" || {
    echo "expected '$2' in $1, which begins: $(head -c 1000 "$1")"
    exit 1
  }
}

# Lays out the plan on standard input, and checks the picture for some text.
expect_picture() {
  expect_exit 0 "$PROGRAM"
  expect_text out "$1"
}

# Checks that a plan doesn't fit, and all that the second line says. The plan is in the file that's
# named after those words, or else on standard input.
expect_advice() {
  expect_exit 1 "$PROGRAM" ${2:+"$2"}
  [ "$(sed 1d err)" = "beambench: $1" ] || { echo "expected '$1', but got: $(cat err)"; exit 1; }
}
