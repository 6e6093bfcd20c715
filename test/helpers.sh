# The scripts here share these helpers. This file has no #! line, so it isn't run as a test.

# Runs the command that follows $1, and fails unless it exits with $1. What it prints is saved in
# the files out and err.
expect_exit() {
  expected=$1
  shift
  code=0
  "$@" > out 2> err || code=$?
  if [ "$code" != "$expected" ]; then
    echo "$*: expected exit code $expected, but got $code: $(cat err)"
    exit 1
  fi
}

# Fails unless the file $1 contains the text $2.
expect_text() {
  grep -qF -- "$2" "$1" || { echo "expected '$2' in $1, but got: $(cat "$1")"; exit 1; }
}

# Fails unless exactly $1 lines of the last command's output match the pattern $2.
expect_lines() {
  found=$(grep -c -- "$2" out || true)
  [ "$found" = "$1" ] || { echo "expected $1 lines with '$2', but got $found"; head out; exit 1; }
}
