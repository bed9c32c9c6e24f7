# A helper for the scripts that run one of the package's own programs. Only a built program runs the
# real vector code, runs jobs on several cores, and is fast enough for a time limit.

folder=$(mktemp -d)
trap 'rm -r "$folder"' EXIT

# `build_and_run FILE FLAG…` builds the program with those flags, and runs it.
build_and_run() {
  stet build "$@" -o "$folder/program"
  "$folder/program"
}
