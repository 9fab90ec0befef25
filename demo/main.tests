import system { FakeLog, FakeStdout }

test "saving falls back to the disk, and not to the cloud that was withdrawn" {
  var stdout = FakeStdout.new()
  code = with Console = edit stdout, Log = FakeLog.new() { main() }
  expect code == 0
  expect stdout.out.utf8_lossy() == """
    core is loaded
      save now saves the draft to the disk
    cloud is loaded
      save now saves the draft to the cloud
    git is loaded
      save now saves the draft to a commit
    vault is loaded
      encrypt now seals the draft
    spy is refused: vault has claimed encrypt as exclusive
    hidden under save: cloud, core
    cloud is withdrawn
      nothing changes
    vault is withdrawn
      encrypt now does nothing
    git is suspended
      save now saves the draft to the disk
    git is resumed
      save now saves the draft to a commit
    git is upgraded
      save now saves the draft to a branch
    git is rolled back
      save now saves the draft to a commit
    safe mode begins
      save now does nothing
    safe mode ends
      save now saves the draft to a commit

    """
}
