import server/scenarios {
  check_all_or_nothing, check_concurrent, read_file_bytes, run_command, write_file,
}
import system { FakeDisk }
import ./commands { import_until, refusal, with_tool }
import ./export
import ./helpers { from_base64, row }

test "a saved market is read back, but not with any bit changed"
    with Fs, Disk, FileInfo, FileControl = FakeDisk.new() {
  var expected = Market()
  _ = expected.add_export(1, [row("A", :for_sale(500))])
  _ = change("tdom.data", (edit market) => {
    market = copy expected
    ""
  })

  expect load("tdom.data") == expected
  saved = io.read("tdom.data")
  for at in 0..saved.size {
    for bit in 0..8 {
      var damaged = copy saved
      damaged[at] ^= u8(1) << bit
      expect decode(damaged) fails error.Error { .. }
    }
  }
}

test "a file from before there were checksums is still read" {
  saved = from_base64(
    "hOQbTTvYaW2xoQPqQSdyssWDr5nyqfO0AQAAARlTUaEDOQWuyyr6SDEgRWxtLCAxoQRPNcKqssVQ5cHhgRn0AYRQ"
      + "OxSNS7qu5+Dg4OAZU1GhBascTzXYXTF4Qb4ZU1HB4YEZ9AFBQQBAgxpVW3Ky8kExRTEgZWxtQBhaYA=="
  )
  market = decode(saved)
  expect market.homes.map(home => home.printed_address) == ["1 Elm, 1"]
  expect market.homes[0].history[0].standing == :for_sale(5)
}

// This has the layout saved/0008. It was saved after the import and the join below.
const joined_file = """
  dGRvbSRdrhOF5BtNO9hp8pVtsaEF6kHCTydynLeyxYOvmfKp87QDAAABAQEZVlGiBjkFq1MAbqWXrssq+ksxIEVsbSAjNCwg
  MaIGOQUaPdhdpZeyxSr6SzEgRWxtICM0LCAxGVNRQUEAGVZRhTE+GlVbclN/svLgQTFFMSBlbG2CR8lf4UE0QTRBNEtXaXRo
  aGVsZCwgMRlUUUFCARlWUYUxPhpVW3JTf7Ly4EExSHdpdGhoZWxk4EChAlxRssWiBE81MEPCqkG+weGBGfQBAIRQOxSNS7qu
  5+Dg4OBAweGBGVgCAYRQOxSNS7qu5+Dg4OBAGVZRAKEETzXCqrLFUOXB4YEZ9AGEUDsUjUu6rufg4ODgGVZRogerHBQfTzUa
  PdhdMXhBvhlWUeDB4YEZ9AEZU1FBQQBAGVZR4MHhgRlYAhlUUUFCAECFMT4aVVtyU3+y8uBBMUUxIGVsbYJHyV/hQTRBNEE0
  TlVuZGlzY2xvc2VkLCAxYKECXFGyxaEETzUwQ8KqQb7BfN0ZvAIAhFA7FI1Luq7n4ODg4EAZVlEBoQRPNcKqssVQ5cF83Rm8
  AoRQOxSNS7qu5+Dg4OAZVlGhB6scFB9PNRo92F0xeEG+GVZR4MF83Rm8AuBBQwBAhTE+GlVbclN/svLgQTFLdW5kaXNjbG9z
  ZWTgQBhaAGA=
  """

test "a file from before some fields were renamed is read as it was saved" {
  text = """
    id,address,zip,status,price,listed
    A,1 Elm #4,1,active,5,2027-01-01
    B,Withheld,1,active,6,2027-01-02
    C,Undisclosed,1,sold,7,
    """
  var expected = Market()
  _ = expected.add_export(export.today, export.rows_of(text), is_ended: true)
  _ = expected.join(["A", "B"])
  expect decode(from_base64(joined_file)) == expected
}

test "a file that isn't whole, or isn't ours, is never overwritten" (size: u16) with scenarios {
  with_tool(() => {
    import_until(4)
    saved = read_file_bytes("tdom.data") else panic("the import saves")
    write_file("cut", saved[..Int(size) % saved.size])
    for name in ["cut", "4.csv"] {
      expect run_command("import 2027-01-08 8.csv --data {name}")
        == refusal("the data file is damaged, or isn't one of tdom's")
    }
  })
}

test "a data file whose address has been damaged is refused" with scenarios {
  with_tool(() => {
    import_until(4)
    saved = read_file_bytes("tdom.data") else panic("the import saves")
    write_file("tdom.data", saved.replace("12 oak st", "13 oak st"))
    expect run_command("import 2027-01-08 8.csv")
      == refusal("the data file is damaged, or isn't one of tdom's")
  })
}

table Concurrent | arguments: Str {
  friday         | "import 2027-01-08 8.csv"
  monday         | "import 2027-01-11 11.csv"
  homes          | "homes"
  undo           | "undo 2027-01-04"
  buyer          | "buyer set Kim 430000"
  join           | "join A1 A2"
  split          | "split B1"
}

test "two commands at once act as if one ran after the other" (
  first: Concurrent,
  second: Concurrent,
) with scenarios {
  with_tool(() => {
    import_until(4)
    check_concurrent(first.arguments, second.arguments)
  })
}

test "whatever fails, an import happens whole or not at all" with scenarios {
  with_tool(() => {
    import_until(4)
    check_all_or_nothing("import 2027-01-08 8.csv", reads: ["homes --all"])
  })
}

test "whatever fails, a correction happens whole or not at all" with scenarios {
  with_tool(() => {
    import_until(4)
    check_all_or_nothing(each("join A1 A2", "split B1"), reads: ["homes --all"])
  })
}
