// What agents read after each export.
import ./market { Import }
import ./wording { date }

pub fn render(imported: Import) -> Text { heading(imported) }

fn heading(imported: Import) -> Text {
  coverage = imported.coverage
  var text = "{date(imported.day)}: {coverage.rows.with_noun("listing", "listings")}\n"
  if not imported.is_complete {
    text += "This export is suspiciously short, so nothing was withdrawn. "
    text += "Open listings left out: {coverage.missing} of {coverage.expected}.\n"
  }

  text
}
