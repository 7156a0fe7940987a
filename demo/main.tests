import system { FakeLog, FakeStdout }

test "each viewer reads the bulletin, and the one who loses packets has them repaired" {
  var stdout = FakeStdout.new()
  code = with Console = edit stdout, Log = FakeLog.new() { main() }
  expect code == 0

  start = "Good evening. Mayor"
  middle = "has closed the bridge at Lindqvist Park. The"
  end = "and Okafor has asked people to stay home. Lindqvist Park will open again next week."
  expect stdout.out.utf8_lossy().lines() == [
    "From the start:",
    "  {start} Okafor says heavy rain {middle} river rose five feet last night, {end}",
    "Joined late:",
    "  [...] river rose five feet last night, {end}",
    "Lost three packets:",
    "  {start} Okafor says heavy rain {middle} river rose five feet last night, {end}",
    "  Repaired: Mayor [...] says heavy rain has -> Mayor Okafor says heavy rain has",
    "  Repaired: The river rose nine [...] five -> Lindqvist Park. The river rose five",
    "  Repaired: river rose five feet [...] [?] -> river rose five feet last night,",
  ]
}
