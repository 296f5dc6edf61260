#!/bin/sh
# Adds the package to a new project, as README.md says to, and uses it from there. Stet lets this
# project's own programs do some things that those can't, such as print any of its types.
set -e
package=$PWD
project=$(mktemp -d)
trap 'rm -rf "$project"' EXIT
cd "$project"
stet new . tool empty > /dev/null

# This ends with a request to trust the package.
stet add "$package" local/holes > added.txt 2>&1 || grep -q 'NOT TRUSTED' added.txt
sed '/^package local\/holes /s/$/ trusted/' package.stet > trusted.txt
mv trusted.txt package.stet

# Builds and runs the program that's on standard input.
run() {
  cat > src/main.stet
  stet build --dev -o tmp/main >&2
  tmp/main
}

# Prints README.md's code block in the language $1 that has the number $2, counting from 1.
block() {
  awk -v fence='```'"$1" -v wanted="$2" '
    /^```/ { is_wanted = $0 == fence && ++seen == wanted; next }
    is_wanted' "$package/README.md"
}

# Every type that a caller can name has to print, apart from the two handles.
{
  printf 'import local/holes\nimport local/holes/stepping\nfn main() {}\n'
  for module in holes stepping; do
    for type in $(awk '/^pub (type|data) / { print $3 }' "$package/$module.stet"); do
      case $type in Client | Call) continue ;; esac
      echo "pub fn show_$(echo "$type" | tr A-Z a-z)(it: $module.$type) -> Text { \"{it}\" }"
    done
  done
} | run

# Prints the number of README.md's code blocks in the language $1.
count() {
  grep -cx '```'"$1" "$package/README.md"
}

# Every example in README.md has to run. Each whole program has to print the next `text` block. One
# that's only a few statements gets a heap and a Client.
programs=0
for number in $(seq "$(count stet)"); do
  if block stet "$number" | grep -q '^fn main'; then
    programs=$((programs + 1))
    block stet "$number" | run > example.txt
    block text "$programs" | diff - example.txt
  else
    {
      printf 'import local/holes { Client, Heap }\nfn main() {\n'
      printf '  with Heap = holes.new(1 << 30, alignment: 256) {\n    var client = Client()\n'
      block stet "$number" | sed 's/^/    /'
      printf '  }\n}\n'
    } | run
  fi
done

test "$programs" -eq "$(count text)"

run > printed.txt <<'END'
import local/holes { Heap }
import local/holes/stepping { Request }

fn main() {
  with Heap = holes.new(64, alignment: 8, zones: 4) {
    requests: List<Request> =
      [:allocate(32), :shrink(0, 16), :swap([0], [8, 24]), :free(24), :allocate(64)]
    run = stepping.replay(requests, [])
    Console.print("{requests}\n{run.outcomes}\n{run.turns[0]}")
    Console.print("{requests[2]}\n{run.outcomes[2]}")
    Console.print("{stepping.replay([:free(8), :allocate(0)], [])}")
  }
}
END

diff - printed.txt <<'END'
[allocate(32), shrink(0, 16), swap([0], [8, 24]), free(24), allocate(64)]
[allocated(0), shrunk, swapped([24, 0]), freed, refused(no hole is large enough)]
Turn { call: 0, step: search [bin 2] }
swap([0], [8, 24])
swapped([24, 0])
Replay { outcomes: [refused(no block that's in use starts at that offset), refused(a block has to have at least one byte)], contention: [Contention { holes_lost: 0, holes_missed: 0, neighbors_changed: 0 }, Contention { holes_lost: 0, holes_missed: 0, neighbors_changed: 0 }], turns: [Turn { call: 0, step: read_start [zone 0] }] }
END
