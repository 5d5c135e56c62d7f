// Panics if a tree of the depth that README.md promises doesn't fit on the stack.
import reconciler { Reconciler, node }

fn check(count: Int, expected: Int) {
  if count != expected { panic("an update took the wrong number of commands") }
}

const native_depth = 50_000

fn main() {
  var screen = Reconciler<Text, Text>.new(), view = node<Text, Text>("box")
  for _ in 1..native_depth { view = node("box", children: [view]) }
  check(screen.update(view).size, 2 * native_depth)
  check(screen.clear().size, native_depth)
}
