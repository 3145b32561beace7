# For the scripts that hold a run to a peak of resident memory, which GNU time measures. A cap on
# address space wouldn't do, since how much the runtime reserves depends on the machine.

if ! env time -f %M true 2> /dev/null; then
  echo 'measuring memory needs GNU time' > "$SKIP_FILE"
  exit 0
fi

# What the program takes with no events depends on the build and the machine, so it's left out.
env time -f %M -o empty "$PROGRAM" run < /dev/null > out

# Runs the program, and sets $peak to the most memory that it held, in KB.
measure() {
  env time -f %M -o used "$PROGRAM" run "$@" > out
  peak=$(($(cat used) - $(cat empty)))
}

# A run with the other arguments has to fit in the first, in KB.
fits_in() {
  limit=$1
  shift
  measure "$@"
  if [ "$peak" -gt "$limit" ]; then
    echo "this took $peak KB, and may take $limit: $*" >&2
    exit 1
  fi
}
