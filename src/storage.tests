import system { FakeDisk }
import server/scenarios {
  check_all_or_nothing, check_concurrent, read_file_bytes, run_command, write_file,
}
import ./commands { import_until, refusal, with_tool }
import ./helpers { from_base64, row }

test "a saved market is read back, but not with any bit changed"
    with Fs, Disk, FileInfo, FileControl = FakeDisk.new() {
  var expected = Market()
  _ = expected.add_export(1, [row("A", :for_sale(500))])
  _ = change("tdom.data", (edit market) => {
    market = copy expected
    ""
  })

  expect load("tdom.data") == expected
  saved = io.read("tdom.data")
  for at in 0..saved.size {
    for bit in 0..8 {
      var damaged = copy saved
      damaged[at] ^= u8(1) << bit
      expect decode(damaged) fails error.Error { .. }
    }
  }
}

test "a file from before there were checksums is still read" {
  saved = from_base64(
    "hOQbTTvYaW2xoQPqQSdyssWDr5nyqfO0AQAAARlTUaEDOQWuyyr6SDEgRWxtLCAxoQRPNcKqssVQ5cHhgRn0AYRQ"
      + "OxSNS7qu5+Dg4OAZU1GhBascTzXYXTF4Qb4ZU1HB4YEZ9AFBQQBAgxpVW3Ky8kExRTEgZWxtQBhaYA=="
  )
  market = decode(saved)
  expect market.homes.map(home => home.address) == ["1 Elm, 1"]
  expect market.homes[0].history[0].standing == :for_sale(5)
}

test "a file that isn't whole, or isn't ours, is never overwritten" (size: u16) with scenarios {
  with_tool(() => {
    import_until(4)
    saved = read_file_bytes("tdom.data") else panic("the import saves")
    write_file("cut", saved[..Int(size) % saved.size])
    for name in ["cut", "4.csv"] {
      expect run_command("import 2027-01-08 8.csv --data {name}")
        == refusal("the data file is damaged, or isn't one of tdom's")
    }
  })
}

test "a data file whose address has been damaged is refused" with scenarios {
  with_tool(() => {
    import_until(4)
    saved = read_file_bytes("tdom.data") else panic("the import saves")
    write_file("tdom.data", saved.replace("12 oak st", "13 oak st"))
    expect run_command("import 2027-01-08 8.csv")
      == refusal("the data file is damaged, or isn't one of tdom's")
  })
}

table Concurrent | arguments: Str {
  friday         | "import 2027-01-08 8.csv"
  monday         | "import 2027-01-11 11.csv"
  homes          | "homes"
  undo           | "undo 2027-01-04"
  buyer          | "buyer set Kim 430000"
  join           | "join A1 A2"
  split          | "split B1"
}

test "two commands at once act as if one ran after the other" (
  first: Concurrent,
  second: Concurrent,
) with scenarios {
  with_tool(() => {
    import_until(4)
    check_concurrent(first.arguments, second.arguments)
  })
}

test "whatever fails, an import happens whole or not at all" with scenarios {
  with_tool(() => {
    import_until(4)
    check_all_or_nothing("import 2027-01-08 8.csv", reads: ["homes --all"])
  })
}

test "whatever fails, a correction happens whole or not at all" with scenarios {
  with_tool(() => {
    import_until(4)
    check_all_or_nothing(each("join A1 A2", "split B1"), reads: ["homes --all"])
  })
}
