# What the scripts in test/ share. They read it with `.`, from the project's top.

work=$(mktemp -d)
trap 'rm -r "$work"' EXIT
program=$work/program

build() { stet build "$1" -o "$program"; }

# Runs the program with these arguments on several numbers of threads, and fails unless it prints
# the same each time. Ordinary tests run parallel loops in order, so they can't show that.
same_on_any_threads() {
  STET_CORES=1 "$program" "$@" > "$work/printed"
  for threads in 2 3 8; do
    STET_CORES=$threads "$program" "$@" > "$work/again"
    diff "$work/printed" "$work/again"
  done
}

run() { "$program" "$@" > "$work/printed"; }

# Fails unless the last run printed a whole line that matches each of these patterns.
printed() {
  for line in "$@"; do
    grep -qx "$line" "$work/printed" || { echo "it didn't print: $line"; exit 1; }
  done
}
