import system { FakeLog, FakeStdout }

test "the pallet gets its three sheets, through an empty magazine and a lost reply" {
  var stdout = FakeStdout.new()
  code = with Console = edit stdout, Log = FakeLog.new() { main() }
  expect code == 0
  expect stdout.out.utf8_lossy() == """
    layer 1: A, 1 unlocked
    layer 2: A, 2 unlocked
      robot: laid a sheet
    layer 3: A, 1 unlocked, on a sheet
    layer 4: B, locked
    layer 5: B, 1 unlocked
    layer 6: B, 2 unlocked
      line: paused
      pager: pallet 7 needs sheets
      layer 7 is held, as "lay sheet" failed: the sheet magazine is empty
      robot: laid a sheet
    layer 7: B, 1 unlocked, on a sheet
    layer 8: B, 2 unlocked
      layer 9 is held, as "lay sheet" failed (doubt 1): it may have taken effect (no reply)
    layer 9: B, 1 unlocked, on a sheet

    """
}
