# The steps that the timed scripts share. They work on plan.json and speeds.csv in the current
# folder, and the table starts as the example's.

here=$(dirname "$0")
cp "$here/../examples/speeds.csv" .

# Takes settings for plan.awk, separated by spaces.
make_plan() {
  awk $(printf -- '-v %s ' $1) -f "$here/plan.awk" > plan.json
}

# Takes a limit in seconds, and then the program's options. It counts processor time on all cores,
# so that other work on the machine matters little.
run_within() (
  ulimit -t "$1"
  shift
  "$PROGRAM" plan.json speeds.csv "$@"
)

# Takes a limit in seconds, the settings of a plan to draw, and then any more options.
draw_within() {
  limit=$1 settings=$2
  shift 2
  make_plan "$settings"
  run_within "$limit" --out map.ppm "$@" || { echo "$settings: not drawn in time" >&2; return 1; }
}
