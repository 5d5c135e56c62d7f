import system { FakeLog, FakeStdout }

test "the tasks keep their widgets as the list changes" {
  var stdout = FakeStdout.new()
  _ = with Console = edit stdout, Log = FakeLog.new() { main() }
  expect stdout.out.utf8_lossy().trim_end() == """
    After 14 commands:
      list #1
        checkbox #2 checked=false
        label #3 text=shop
        checkbox #4 checked=false
        label #5 text=cook
    After 3 commands:
      list #1
        checkbox #4 checked=false
        label #5 text=cook
        checkbox #2 checked=true
        label #3 text=shop
    After 2 commands:
      list #1
        checkbox #4 checked=false
        label #5 text=cook
    """
}
