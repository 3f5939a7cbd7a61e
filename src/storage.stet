// Keeps the market in one file, which is replaced whole or not at all.
//
// Every earlier build's files are still read. Comments and tests name those builds by what they
// came before, and saved/ has their layouts.
//
//   Before          Layouts   What copes with them
//   checksums       0001      `try_decode`, below
//   `repriced`      to 0002   Its default
//   `awaited`       to 0003   Its default
//   withheld marks  to 0004   `origin.shown`
//   the log         to 0005   unlogged_import.stet
//   `raised_on`     to 0005   `Buyer.may_await`
//   list dates      to 0006   Their default
//   today's places  to 0007   v1_upgrade.stet and directory.stet, which call them "version 1"
import bytes
import crc
import error
import io
import ./market { Market }

// A file is this mark, a CRC-32 and the market's bytes. Before checksums, it was just those bytes.
const mark = "tdom"

pub fn load(path: Path) -> Market { decode(io.read(path)) }

// Saves what `apply` makes of the market, unless it fails. Other runs wait their turn.
pub fn change<T, E>(path: Path, apply: pure fn(edit Market) -> T fails E) -> T {
  var reply: T? = none
  io.update(path, contents => {
    var market = if contents is some(saved) { decode(saved) } else { Market() }
    reply = apply(edit market)
    encode(market)
  })

  reply else panic("an update that succeeds has run its closure")
}

fn encode(market: Market) -> List<u8> {
  body = bytes.encode(market)
  concat([mark, crc.crc32(0, body).be_bytes(), body])
}

fn decode(saved: [u8]) -> Market {
  var market =
    try_decode(saved) else fail error.other("the data file is damaged, or isn't one of tdom's")
  market.retidy()
  market
}

fn try_decode(saved: [u8]) -> Market? {
  checked = saved.strip_prefix(mark) else return bytes.try_decode<Market>(saved)
  checksum = try checked.be32(0)
  body = checked[4..]
  if checksum == crc.crc32(0, body) { bytes.try_decode<Market>(body) } else { none }
}
