import system { FakeLog, FakeStdout }

test "the demo tells its story" {
  var stdout = FakeStdout.new()
  code = with Console = edit stdout, Log = FakeLog.new() { main() }
  expect code == 0
  expect stdout.out.utf8_lossy().trim_end() == """
    messages.txt: 768 KiB in 384 KiB
      tried 12 of 12 clusters and packed 12
    calls.db: 768 KiB in 192 KiB
      tried 12 of 12 clusters and packed 12
    beach.jpg: 2048 KiB in 2048 KiB
      tried 11 of 32 clusters and packed 0, so it gave up

    Reading 20 bytes unpacked 1 cluster.
    A thumbnail in calls.db moved a cluster from blocks 96-99 to 656-663.
    Overwriting it with a photograph failed: the volume has no room for this write to calls.db.
    Its old bytes are intact.
    """
}
