#!/bin/sh
# Releases programs that import this package, each in a new project, as a user would. A release
# proves the package's claims again there, without proofs/found/, so this can fail though `stet
# prove` passes here. Each one that tidies takes a minute or two, so the gate doesn't run it.

set -eu
package=$(cd "$(dirname "$0")/.." && pwd)
work=$(mktemp -d)
trap 'rm -rf "$work"' EXIT

# Releases the program on standard input, and checks what it prints.
expect_release() {
  name=$1 expected=$2
  stet new "$work/$name" tool empty >/dev/null
  cd "$work/$name"
  cat >src/main.stet
  rm -rf src/*.tests test
  stet add "$package" turtle/tidier >/dev/null
  git add --all
  git -c user.name=test -c user.email=test@example.com commit --quiet --message "$name"
  stet release --fresh  # A user's cache has none of this package's proofs.
  printed=$(out/main)
  if [ "$printed" != "$expected" ]; then
    echo "$name should print $expected, and not $printed" >&2
    exit 1
  fi

  echo "$name is released"
}

readme_example() {
  awk -v wanted="$1" '
    /^    import turtle/ { is_inside = (++count == wanted) }
    is_inside { print substr($0, 5) }
    /^    }/ { is_inside = 0 }
  ' "$package/README.md"
}

readme_example 1 | expect_release first_example '[push(50), forward]
true'
readme_example 2 | expect_release second_example 'The block that made byte 7 divided by zero'

# What a release has to prove depends on what the program calls, so each call is released alone, and
# then all of them together. Each line here is a call's name, and something that's true of it.
uses='tidy tidier.tidy(bytes) == [0x01, 5, 0x30]
tidy_with_origins tidier.tidy_with_origins(bytes).position_of(5) == 2
run tidier.run(bytes, 9).steps == 4
run_traced tidier.run_traced(bytes, 9).moves == [5]
assemble tidier.assemble([:push(2), :push(3), :add, :forward]) == bytes
disassemble tidier.disassemble(bytes).size == 4'

program_for() {
  cat <<END
import turtle/tidier

fn main() {
  bytes: List<u8> = [0x01, 2, 0x01, 3, 0x20, 0x30]
  Console.print("{$1}")
}
END
}

all=true
for call in $(sed -n 's/^pub fn \([a-z_]*\).*/\1/p' "$package/tidier.stet"); do
  use=$(echo "$uses" | sed -n "s/^$call //p")
  program_for "${use:?add a use of $call}" | expect_release "only_$call" true
  all="$all and $use"
done

program_for "$all" | expect_release every_call true
