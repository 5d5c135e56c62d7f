#!/bin/sh
# Releases a program that imports the package, with floats for values. The package's claims aren't
# proved for floats, so this fails if a change, such as a `proved require` on a pub function, makes
# importers prove them.
set -eu

package=$PWD
app=$(mktemp -d)
trap 'rm -rf "$app"' EXIT
cd "$app"
stet new . tool empty
stet add "$package" ui/reconciler
rm -f src/main.tests
cat > src/main.stet <<'END'
import ui/reconciler { Reconciler, node }

type Kind = slider

fn main() {
  var screen = Reconciler<Kind, F64>.new()
  _ = screen.update(node(:slider, [("value", 0.5)]))
  for command in screen.update(node(:slider, [("value", 0.75)])) { Console.print("{command}") }
}
END
stet release
test "$(out/main)" = "set value of 1 to 0.75"
