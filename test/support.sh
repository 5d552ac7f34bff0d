# What the shell scripts share.
set -eu

test_folder=$(cd "$(dirname "$0")" && pwd)

# A script's own lines of Python can import support.py.
export PYTHONPATH="$test_folder" PYTHONDONTWRITEBYTECODE=1

# expect_run CODE OPTION... runs the file `rules`, and compares the exit code. What the run printed
# is left in the files `output` and `errors`.
expect_run() {
  expected_code=$1
  shift
  code=0
  "$PROGRAM" run --rules rules --papers papers --results results "$@" > output 2> errors || code=$?
  head -n 100 errors
  test $code = "$expected_code"
}

# Each of these compares all that the last run printed there with the lines that it's given.
expect_output() { printf '%s\n' "$@" | diff - output; }
expect_errors() { printf 'gatekeeper: %s\n' "$@" | diff - errors; }

expect_no_output() { diff /dev/null output; }
