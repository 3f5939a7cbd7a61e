import system { FakeDisk }
import ./helpers { row }

with Fs, Disk, FileInfo, FileControl = FakeDisk.new()

test "a saved market is read back, but not with any bit changed" {
  var expected = Market()
  _ = expected.add_export(1, [row("A", :for_sale(500))])
  _ = change("tdom.data", (edit market) => {
    market = copy expected
    ""
  })

  expect load("tdom.data") == expected
  saved = io.read("tdom.data")
  for at in 0..saved.size {
    for bit in 0..8 {
      var damaged = copy saved
      damaged[at] ^= u8(1) << bit
      expect decode(damaged) fails error.Error { .. }
    }
  }
}
