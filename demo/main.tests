import system { FakeEnv, FakeLog, FakeStdout }

fn run(ovens: Str) -> (Int, Text) {
  var stdout = FakeStdout.new()
  code = with Console = edit stdout,
      Log = FakeLog.new(),
      Env = FakeEnv { arguments: [ovens, "2027"] } {
    main()
  }

  (Int(code), stdout.out.utf8_lossy())
}

test "four ovens replicate both factors" {
  (code, output) = run("4")
  expect code == 0 and not output.contains("NO TRUE REPLICATION")
  expect output.ends_with("       12     4     3  180          wheat\n")
}

test "two ovens don't replicate temperature" {
  (code, output) = run("2")
  expect code == 1 and output.contains("NO TRUE REPLICATION: one unit per value")
}
