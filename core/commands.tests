test "commands come out once and in order, and a destroyed node's handle isn't used again" {
  var recorder = Recorder<Text, Int>.new()
  label = recorder.create("label")
  recorder.set(label, "width", 3)
  recorder.place(label, root, none)
  recorder.destroy(take label)
  expect recorder.flush().commands == [
    :create(Handle(1), "label"),
    :set(Handle(1), "width", 3),
    :place(Handle(1), root, none),
    :destroy(Handle(1)),
  ]
  expect recorder.flush().commands.is_empty()
  expect recorder.create("label").handle == Handle(2)
}

fn shown(command: Command<Text, Int>) -> Text { "{command}" }

test shown {
  :create(Handle(1), "label")        => "create 1 as label"
  :set(Handle(1), "width", 3)        => "set width of 1 to 3"
  :set(Handle(1), "width", none)     => "remove width of 1"
  :place(Handle(1), root, Handle(2)) => "place 1 in 0 before 2"
  :place(Handle(1), root, none)      => "place 1 last in 0"
  :destroy(Handle(1))                => "destroy 1"
}
