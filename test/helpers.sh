# What the shell scripts share. Each starts in an empty folder, with the program in $PROGRAM.

# A script may set seconds_allowed, to fail if a command takes longer.
purge() { timeout "${seconds_allowed:-0}" "$PROGRAM" --state state "$@"; }

expect_same() {
  [ "$1" = "$2" ] || { printf 'expected:\n%s\nbut got:\n%s\n' "$2" "$1"; exit 1; }
}
