# What the scripts share. It isn't run as a test, since its first line names no program.

# wait_for TEST...: waits up to a minute for the test to pass.
wait_for() {
  for _ in $(seq 600); do
    if "$@"; then return; fi
    sleep 0.1
  done
  echo "still not true: $*"
  cat log
  exit 1
}
