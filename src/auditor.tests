test "an audit that hasn't finished doesn't look like a clean one" {
  expect heading_for(7, :running) == "AUDIT 7 running 0\n"
  expect heading_for(7, :failed) == "AUDIT 7 failed 0\n"
}
