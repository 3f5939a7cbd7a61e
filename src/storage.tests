import system { FakeDisk }
import ./helpers { from_base64, row }

with Fs, Disk, FileInfo, FileControl = FakeDisk.new()

test "a saved market is read back, but not with any bit changed" {
  var expected = Market()
  _ = expected.add_export(1, [row("A", :for_sale(500))])
  _ = change("tdom.data", (edit market) => {
    market = copy expected
    ""
  })

  expect load("tdom.data") == expected
  saved = io.read("tdom.data")
  for at in 0..saved.size {
    for bit in 0..8 {
      var damaged = copy saved
      damaged[at] ^= u8(1) << bit
      expect decode(damaged) fails error.Error { .. }
    }
  }
}

test "a file from before there were checksums is still read" {
  saved = from_base64(
    "hOQbTTvYaW2xoQPqQSdyssWDr5nyqfO0AQAAARlTUaEDOQWuyyr6SDEgRWxtLCAxoQRPNcKqssVQ5cHhgRn0AYRQ"
      + "OxSNS7qu5+Dg4OAZU1GhBascTzXYXTF4Qb4ZU1HB4YEZ9AFBQQBAgxpVW3Ky8kExRTEgZWxtQBhaYA=="
  )
  market = decode(saved)
  expect market.homes.map(home => home.address) == ["1 Elm, 1"]
  expect market.homes[0].history[0].standing == :for_sale(5)
}
