// Keeps the market in one file, which is replaced whole or not at all.
import bytes
import error
import io
import ./market { Market }

pub fn load(path: Path) -> Market { decode(io.read(path)) }

// Saves what `apply` makes of the market, unless it fails. Other runs wait their turn.
pub fn change<E>(path: Path, apply: pure fn(edit Market) -> Text fails E) -> Text {
  var reply = ""
  io.update(path, contents => {
    var market = if contents is some(saved) { decode(saved) } else { Market() }
    reply = apply(edit market)
    bytes.encode(market)
  })

  reply
}

fn decode(saved: [u8]) -> Market {
  bytes.try_decode<Market>(saved)
    else fail error.other("the data file is damaged, or isn't one of tdom's")
}
