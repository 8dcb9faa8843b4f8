# Helpers for the scripts in this folder. It has no #! line, so it isn't run as a test.

# Runs the program, and fails unless it exits with that code. Its messages go to error.txt.
exits_with() {
  expected=$1
  shift
  code=0
  "$PROGRAM" "$@" 2> error.txt || code=$?
  [ "$code" = "$expected" ]
}
