# What the scripts share. This file doesn't begin with #!, so it isn't run as a test.

# How many seconds each run of expect_exit may take, or 0 for no limit. A script may set it.
time_limit=0

# Runs the program, saves what it prints in the files out and err, and checks its exit code.
expect_exit() {
  expected_code=$1
  shift
  code=0
  timeout "$time_limit" "$PROGRAM" "$@" > out 2> err || code=$?
  if [ "$code" != "$expected_code" ]; then
    echo "$*: expected exit code $expected_code, but got $code: $(cat err)"
    exit 1
  fi
}

# Checks that the file out has $1 cases in which all $2 receivers were exact.
expect_exact() {
  exact=$(sed -n '/^Sample of/,$p' out | grep -c " $2/$2 " || true)
  [ "$exact" = "$1" ] || { echo "expected $1 exact cases, but got $exact"; exit 1; }
}
