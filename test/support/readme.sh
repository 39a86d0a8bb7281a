# For the scripts that run README.md's own commands. Only their ports are changed.
set -eu
readme=$(dirname "$0")/../README.md
trap 'kill $(jobs -p) 2>/dev/null || true; wait' EXIT
mkdir tmp && ln -s "$PROGRAM" tmp/main

fail() { echo "$1" >&2; exit 1; }
expect() { [[ $1 == *"$2"* ]] || fail "expected $2, but got $1"; }

# The indented lines under a heading.
commands_under() {
  awk -v heading="$1" '/^#/ { inside = ($0 == heading) } inside && sub(/^    /, "")' "$readme" |
    sed "s/8080/$PORT/g; s/8081/$((PORT + 1))/g"
}

follow() {
  local commands=$(commands_under "$1")
  [[ $commands ]] || fail "README.md has no commands under $1"
  eval "$commands"
}

stop() { kill $!; wait $!; }
