import system { FakeLog, FakeStdout }

test "the demo compares the rules, explains some shares and uses the fallback" {
  var stdout = FakeStdout.new()
  code = with Console = edit stdout, Log = FakeLog.new() { main() }
  expect code == 0
  expect stdout.out.utf8_lossy() == """
    recipient  by branch  by head  by generation  best off
    Ben        1/3        1/4      1/3            by branch or by generation
    Dee        1/3        1/4      2/9            by branch
    Flo        1/6        1/4      2/9            by head
    Gus        1/6        1/4      2/9            by head

    Flo receives 2/9 by generation.
      Ada passes down the whole.
      Eve passes down 1/3, from 1 split 3 ways.
      Flo takes 2/9, from 2 pooled portions of 1/3 split 3 ways.
    Kit receives nothing, because Ben takes their branch.
    Hal receives nothing, because nobody in their branch can receive.

    If Ben gives up his share:
      1/4 to Kit
      1/4 to Dee
      1/4 to Flo
      1/4 to Gus

    If everyone else does too:
      1 to the library

    """
}
