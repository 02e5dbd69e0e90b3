import system { FakeLog, FakeStdout }

test "both customers are forgotten in the end" {
  var stdout = FakeStdout.new()
  with Console = edit stdout, Log = FakeLog.new() { main() }
  expect stdout.out.utf8_lossy().trim() == """
    Ann asks to be forgotten during an audit.
      blanked events [0], and replaced [3]
      rebuilt snapshots [3], and changed views ["mailing list"]
      event 2 is held for the tax audit
      not complete
    The audit ends.
      blanked events [], and replaced [2]
      rebuilt snapshots [3], and changed views []
      complete
    Bob asks too, while the shop still owes him credit.
      refused: the erasure would alter credit owed in books from 500 to 0 at position 5
    Bob spends his credit.
      blanked events [1, 4, 5], and replaced []
      rebuilt snapshots [3], and changed views ["mailing list"]
      complete
    What's left:
      0: blank
      1: blank
      2: paid(none, 1200), a stand-in
      3: paid(none, 300), a stand-in
      4: blank
      5: blank
    """
}
