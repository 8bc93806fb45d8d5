# What the scripts in this folder share. Each of them runs in an empty folder of its own.

# Runs a command, saves what it prints in the files out and err, and checks its exit code.
expect_exit() {
  expected_code=$1
  shift
  code=0
  "$@" > out 2> err || code=$?
  if [ "$code" != "$expected_code" ]; then
    echo "$*: expected exit code $expected_code, but got $code: $(cat err)"
    exit 1
  fi
}

expect_text() {
  grep -qF -- "$2" "$1" || { echo "expected '$2' in $1, but got: $(cat "$1")"; exit 1; }
}

# Runs a command that has to fail with this exit code, print nothing, and give a message that
# matches this pattern.
expect_refusal() {
  refusal_code=$1
  pattern=$2
  shift 2
  expect_exit "$refusal_code" "$@"
  test ! -s out || { echo "$*: it printed something"; exit 1; }
  grep -q -- "$pattern" err || { echo "$*: expected '$pattern', but got: $(cat err)"; exit 1; }
}

# Waits up to 30 seconds for a command to succeed.
eventually() {
  for _ in $(seq 300); do
    if "$@"; then return; fi
    sleep 0.1
  done
  echo "gave up waiting for: $*"
  exit 1
}
