// One listing, and what an export makes of it.
import bytes { Bytes }
import ./day { Day }
import ./export { Row }
import ./standing { Standing }

pub data Listing {
  id: Text,
  agent: Text,
  standing: Standing,
  // When it last went on sale, went under contract, sold or stopped being ignored by its own news.
  since: Day,
  // Whether later news has left it out of date: a sale through another listing, or if it's sold
  // itself, another's new asking price, or an active listing in the export that first showed it.
  is_ignored: Bool = false,
  // When it last went from one asking price to another.
  repriced: Day? = none,
  // What its first row gave, if that was active.
  list_date: Day? = none,
}

pub Listing is Bytes { is_ignored as "is_leftover" }

pub fn Listing.new(row: Row, day: Day) -> Listing {
  list_date = if row.standing is :for_sale(_) { row.list_date } else { none }
  Listing { id: row.id, agent: row.agent, standing: row.standing, since: day, list_date }
}

pub fn Listing.news_day(self) -> Day {
  claim result == if @repriced is some(day) and day > @since { day } else { @since }

  max(@since, @repriced else @since)
}

pub fn Listing.is_live(self) -> Bool {
  claim result == (@standing is :for_sale(_) | :under_contract and not @is_ignored)

  @standing.is_open() and not @is_ignored
}

// An ignored listing counts again once its agent does anything but catch up with the sale.
pub fn Listing.is_revived_by(self, now: Standing) -> Bool {
  @is_ignored
    and ((now is :for_sale(_) and now != @standing)
      or (now is :under_contract and @standing is :sold(_)))
}

pub fn Listing.is_repriced_by(self, row: Row) -> Bool {
  row.id == @id
    and @standing is :for_sale(_)
    and row.standing is :for_sale(_)
    and row.standing != @standing
}

pub fn Listing.next(self, day: Day, listed: [Row], is_complete: Bool) -> Listing {
  row = listed.first_where(each => each.id == @id) else {
    is_withdrawn = is_complete and @standing.is_open()
    return if is_withdrawn { Listing { ..self, standing: :withdrawn } } else { self }
  }

  // A revival has to be later news than the sale, or its withdrawal would sell the home again.
  is_revived = @is_revived_by(row.standing)
  is_news = is_revived or row.standing.status() != @standing.status()
  Listing {
    id: @id,
    agent: row.agent,
    standing: row.standing,
    since: if is_news { day } else { @since },
    is_ignored: @is_ignored and not is_revived,
    repriced: if @is_repriced_by(row) { day } else { @repriced },
    list_date: @list_date,
  }
}
