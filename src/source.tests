import system { FakeDisk }

with Fs, Disk = FakeDisk.new()

const good = `{"taken": "2027-01-08T09:00:00Z", "machines": 4}`

test "a file is news only when it has changed, or has come back" {
  run_as_written()
  var source = Source.new("now.json")
  Fs.files["now.json"] = copy good.bytes
  expect source.poll() is some(:outlook(_))
  expect source.poll() is none

  Fs.files = Map()
  expect source.poll() is some(:problem(_))
  Fs.files["now.json"] = copy good.bytes
  expect source.poll() is some(:outlook(_))

  Fs.files["now.json"] = copy good.bytes[..20]
  expect source.poll() is some(:problem(_))
}
