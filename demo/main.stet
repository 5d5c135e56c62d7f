// A tiny toolkit that draws a to-do list as text. `Host.run` is all that a host has to provide.
import reconciler { Command, Handle, Reconciler, View, fragment, node, root }

type Kind = window | list | checkbox | label

// The host.

data Widget {
  kind: Kind,
  props: Map<Text, Text> = Map(),
  parent: Handle? = none,
  children: List<Handle> = [],
}

type Host { widgets: Map<Handle, Widget> }

fn Host.run(edit self, command: Command<Kind, Text>) {
  match command {
    :create(handle, kind) => @widgets[handle] = Widget { kind }
    :set(handle, name, some(value)) => @widgets[handle].props[name] = value
    :set(handle, name, none) => _ = @widgets[handle].props.swap_remove(name)
    :place(handle, parent, before) => {
      @detach(handle)
      @widgets[handle].parent = parent
      edit siblings = @widgets[parent].children
      index = if before is some(next) { siblings.find(next) } else { siblings.size }
      siblings.insert(index else panic("a node goes before a sibling"), handle)
    }
    :destroy(handle) => {
      @detach(handle)
      @widgets.swap_remove(handle)
    }
  }
}

fn Host.detach(edit self, handle: Handle) {
  parent = @widgets[handle].parent else return
  @widgets[parent].children.retain(sibling => sibling != handle)
}

fn Host.print(self, parent: Handle, indent: Str) {
  for handle in @widgets[parent].children {
    widget = @widgets[handle]
    props = widget.props.map((name, value) => " {name}={value}").join("")
    Console.print("{indent}{widget.kind.name} #{handle}{props}")

    // allow(may-not-terminate): The commands never put a widget inside itself.
    @print(handle, "{indent}  ")
  }
}

// The app.

// Each edit of a task raises its revision. The id is the key, since two tasks may share a title.
data Task { id: Int, title: Text, is_done: Bool = false, revision: Int = 0 }

fn task_view(task: Task) -> View<Kind, Text> {
  fragment(
    [node(:checkbox, [("checked", "{task.is_done}")]), node(:label, [("text", task.title)])],
    key: "{task.id}",
    version: task.revision,
  )
}

fn main() {
  frames: List<List<Task>> = [
    [Task { id: 1, title: "shop" }, Task { id: 2, title: "cook" }],
    [Task { id: 2, title: "cook" }, Task { id: 1, title: "shop", is_done: true, revision: 1 }],
    [Task { id: 2, title: "cook" }],
  ]

  var host = Host { widgets: Map.of_pairs([(root, Widget { kind: :window })]) }
  var screen = Reconciler<Kind, Text>.new()
  for to_do in frames {
    commands = screen.update(node(:list, children: to_do.map(task_view)))
    for command in commands { host.run(command) }
    Console.print("After {commands.size} commands:")
    host.print(root, "  ")
  }
}
