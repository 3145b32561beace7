# For the scripts that compare one run's time with another's. They count processor time, since other
# scripts run beside them.

# Times a run that the next ones are held to. Each of those may take three times as long, and some
# 3 seconds more for noise.
baseline() {
  ("$PROGRAM" run -q "$@" > out && times > spent)
  limit=$(awk -F '[ms ]' 'NR == 2 { print int(3 * (60 * $1 + $2 + 60 * $4 + $5)) + 4 }' spent)
}

keeps_up() {
  (ulimit -t "$limit" && exec "$PROGRAM" run -q "$@" > out) || {
    echo "this failed, or took over $limit seconds: $*" >&2
    exit 1
  }
}
