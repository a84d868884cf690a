import system { FakeLog, FakeStdout }

test "the demo falls back, forgets, merges and prunes" {
  var stdout = FakeStdout.new()
  code = with Console = edit stdout, Log = FakeLog.new() { main() }
  expect code == 0
  expect stdout.out.utf8_lossy().trim() == """
    With any evidence at all:
      after [pull test]: deploy (1 of 1)
    With at least 3 sightings, it falls back to a shorter context:
      after [test]: commit (2 of 4), deploy (1 of 4)
    Once the session that deployed is forgotten:
      after [test]: commit (2 of 3), edit (1 of 3)
      can't remove a sequence that wasn't added, or was already removed
    Merged with a colleague's sessions:
      after [test]: commit (4 of 5), edit (1 of 5)
    Pruned from 18 entries to 4:
      after [test]: commit (4 of 5)
    """
}
