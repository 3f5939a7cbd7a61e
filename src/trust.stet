// Decides how far an export is trusted. One that's suspiciously short withdraws nothing, and one
// whose last line looks cut off is refused. `is_vouched_for` is the user's word that it's whole,
// which overrules both.
import ./coverage { Coverage }
import ./export { Invalid }
import ./imported { Import }

// Whether an export that follows the `earlier` ones may withdraw listings.
pub fn is_complete(coverage: Coverage, earlier: [Import], is_vouched_for: Bool) -> Bool {
  is_vouched_for or not is_suspicious(coverage, earlier)
}

// One missing listing is ordinary, even for an agency that only has a few.
fn is_short(coverage: Coverage) -> Bool {
  claim result
    == ((coverage.rows == 0 and coverage.expected > 0)
      or (coverage.missing >= 2 and coverage.missing * 5 > coverage.expected))

  (coverage.rows == 0 and coverage.expected > 0) or coverage.missing > max(coverage.expected / 5, 1)
}

// Short exports add listings but remove none, so they'd soon make the missing ones seem few. Until
// there's a complete one, exports are also judged by what was open before the first short one.
pub fn is_suspicious(coverage: Coverage, earlier: [Import]) -> Bool {
  claim if is_short(coverage) { result }
  claim if earlier.last()?.is_complete != false { result == is_short(coverage) }

  // After short exports, a whole one is trusted again, and one that still lacks as much isn't.
  claim every first, began in earlier {
    is_start_of_doubt = (first == 0 or earlier[first - 1].is_complete)
      and every at in first..earlier.size { not earlier[at].is_complete }
    if is_start_of_doubt and not is_short(coverage) {
      result == (coverage.missing >= 2 and coverage.missing * 5 > began.coverage.expected)
    }
  }

  last_complete: Int = earlier.find_last_where(each => each.is_complete) else -1
  first_short = earlier.get(last_complete + 1) else return is_short(coverage)
  expected = min(coverage.expected, first_short.coverage.expected)
  is_short(coverage) or is_short(Coverage { ..coverage, expected })
}

// Refuses the last of these imports if its last line looks cut off. A download that stops inside a
// last cell still parses, with 450000 as 45 or unit 12 as 1. But some exporters never end that
// line.
pub fn check_last_line(imports: [Import], is_vouched_for: Bool) {
  require not imports.is_empty()

  latest = imports[imports.size - 1]
  if latest.is_ended or is_vouched_for { return }
  if not latest.is_complete {
    fail Invalid { problems: ["the export is short, and its last line looks cut off"] }
  }

  if imports is [.., previous, _] and previous.is_ended {
    fail Invalid {
      problems: [
        "the last line looks cut off, since the previous export's had a line ending",
        "if it's really whole, repeat this once with --complete",
      ],
    }
  }
}
