# What every script begins with. It has no #! line, so it isn't run as a script itself.
#
# test/ has the scripts that `stet test --scripts` runs. They check what only a built program shows:
# real threads, vector instructions, memory and time. tests/ has the Stet code: the .tests files
# that `stet test` runs, their helpers, and the programs that these scripts build.

set -e

work=$(mktemp -d)
trap 'rm -rf "$work"' EXIT

# Builds a .stet file as $work/NAME. Takes NAME, the file, and any options for `stet build`.
build() {
  name=$1
  shift
  stet build "$@" -o "$work/$name"
}

# Compares one kind of scene with the plain drawing. A processor without AVX-512 runs other versions
# of the vector code, so this tries both builds, side by side.
#
# The kinds have a script each only to save time. Together they'd take well over a minute.
compare() {
  build wide tests/compare.stet
  build narrow tests/compare.stet --no-avx512

  "$work/wide" --kind "$1" &
  wide=$!
  status=0
  "$work/narrow" --kind "$1" || { status=1; echo "it failed without AVX-512"; }
  wait "$wide" || { status=1; echo "it failed in the usual build"; }
  return "$status"
}
