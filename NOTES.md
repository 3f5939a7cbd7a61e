# Notes

## Open questions
- **May `Building 3 Apt 4` join a plain `4`?** Taken as yes, like an Apt 4 with `Rose Court` or
  `Dublin 4` beside it, since that 3 singles out no apartment. It may not join `Building 2 Apt 4`.
- **Are the whole units `West` and `W` the same?** Taken as no, though a word and its abbreviation
  are the same anywhere else. `West` may be a district, so rule 1 comes first. They can be joined.

## Rules that must always hold
1. Different apartments in one building are never merged.
2. A day counts once, even when two agents list the same home, or joined listings overlap.
3. A relisting within the chosen gap continues the old count, unless the home really sold.
4. A suspiciously short export withdraws nothing.
5. An import never changes what's remembered of earlier days, and one that fails changes nothing.
6. A buyer is only told of homes that are for sale within their budget, and is told whenever a cut
   brings one into it.
7. A buyer hears of a home's return once at most.
8. A correction changes no other home and nothing that a listing said, so splitting what was joined
   gives back both histories. One that's refused changes nothing.
9. Exports with no list dates give the same answers as they did before list dates were read.
10. A list date never changes a price, a cut, or which homes a buyer is told of.

## Linking
- A row can only join a home that has an address with the same tidied street, unit and postcode. So
  a listing whose address is corrected to another place starts a new home there, and leaves the old
  one, until they're joined by hand.
- A word and its abbreviation are the same, so North Street is also N Street. But a unit of just a
  letter or two isn't taken for an abbreviation.
- There, a known listing id decides. Otherwise the details have to agree: the same beds and baths
  with an area within 10%, or each off by at most one with an area within 2%. A blank agrees with
  anything. A row that fits several homes joins the one that it fits exactly, or starts a new one.
- A home's details are the last that an open listing gave, counting its known listings' rows in that
  export. A sold or withdrawn row only fills in blanks.
- An apartment with no unit is followed by its id alone. A listing is taken for an apartment if its
  type mentions one, as "Condo/Townhouse" does. With no known type, it is if its building has known
  units, or if one agent has two open listings at its address in that export. Any other is a house.
- Only a number, a letter or two, or a position such as "Rear" singles out an apartment. With any
  other unit, such as "TBC", a district or only zeros ("0", "00", "0.0"), it's followed by its id
  alone too. So a real Apt 0 loses its count when it's relisted. README.md says which numbers are
  an apartment's, and which spellings are the same.
- A listing whose address column has the word "undisclosed" or "withheld", in any case, is followed
  by its id alone, whatever its type or unit. Homes that are already merged stay so until split.
- An older build's addresses are read again by today's rules, but its homes stay as they were. Two
  spellings that it kept apart are still two addresses, and a new listing goes to the one that it's
  spelled like. A known listing keeps its home under any spelling that that build took for the same.
- The day's report lists each new home that was kept apart from another at the same place.

## Counting
- The first day that a home is seen for sale counts, and so does the latest export's. The day on
  which it's found withdrawn, under contract or sold doesn't. A day without an export is like the
  day before it.
- Days under contract don't count. The count pauses, and goes on if the sale falls through.
- If a listing is active when it's first seen, every day from its list date to the day before that
  export counts too. The export's own day goes by the rules above.
- But a list date adds nothing, with no warning, if it's before an earlier export at which the home
  became sold, under contract or withdrawn, or was first seen so. Going from one of those to another
  counts, but a late sale price doesn't. It goes by the history as it stands, corrections and all.
- Those days belong to the count in which the listing was first seen, so a restart drops them. They
  are in every figure of days, and "Since" and "from" go back to the earliest of them. A history's
  lines, the names of changes, the gap and restarts go by the exports' dates alone.
- Dates in a listing's later rows are ignored, as are those of listings that an older build saw. But
  an id at an address that its home doesn't have is a new listing there, with that row's date.
- The gap runs from the day of the withdrawal to that of the return, so Friday to Monday is 3 days.
- A sale fell through if the home returns within the gap of being found sold, and that day one of
  its listings goes from sold to active or pending. The count goes on, without the days marked sold.
  Active reads "sale fell through", and pending reads "under contract". Any other return after a
  sale starts a new count.
- A withdrawn listing that's later marked sold keeps its count, even after the gap.
- A new gap applies to the past too. A report that's printed again uses today's gap and buyers.
- The first price and the cuts start again with the count. Only active listings' prices are
  compared.

## Several listings of one home
- The lowest asking price is the home's.
- If one listing is active and another pending, the later news wins, and pending wins a tie. A
  changed asking price is news, up or down, unless an older build imported it.
- A sale through one listing sells the home. The others are then ignored, until one changes its
  asking price, goes back on sale, or goes from sold to pending. That's later news than the sale, so
  if it's then withdrawn, so is the home.
- When the listing that sold the home goes back to active or pending, the open listings that were
  ignored for that sale count again. That isn't news of them. One that was already ignored for an
  earlier sale, which still stands, waits for that sale to fall through.
- Only that listing gives the sale price. If several sell on one day, it's the first by id.
- A listing that first appears on the day of a sale starts its count with the next export. The days
  from its list date are in the count that the sale ends, and in the next too if it's still open.
- A listing that's first seen as sold is an old sale if that export also lists the home as active
  and leaves it for sale. That sale never sells the home.
- Any other sold row of a listing that wasn't open sells the home once it has no open listing,
  unless one has gone on sale, changed its price or gone under contract since.

## Corrections
- A corrected home's history is worked out again by today's rules, as if just its listings had
  always been linked. That goes for reprinted reports too, and for its place among homes with as
  many days. An export that was judged short or complete stays so.
- So a split may not give back a history that an older build's rules made.
- A join is refused if the home would have two units that each single out an apartment, and differ
  in their numbers, letters or positions, even in two buildings. No number's leading zeros matter,
  so B04 may join B4. The order of numbers and letters does, but not that of positions.
- A home has just the addresses that its listings came with, and `show` finds it by any. It's shown
  under the one first seen latest (on one day, with the later id), but under a withheld one only if
  it has no other. Spellings of one address are one address, and a split may keep the home's.
- One id at two of a home's addresses is one listing. If an export has it at both, the row at the
  address that the home had later counts, unless it's withdrawn.
- Listings keep their list dates. One id at two addresses has the date of the row that counted when
  it was first seen, and a split gives each address its own again. So a join can lower the days.
- A joined home's details are the last that an open listing gave. Each part of a split gets those
  that its own listings gave, or the home's for days that an older build imported.
- In `split`, an id names that listing at every address. An address with no unit names the listings
  that came with no unit, or the whole building's if none did.
- An address with no unit finds its whole building. But if that gives `join` more than two homes,
  one that's given exactly as it's printed finds just the homes at that very address.
- `split` is refused if two homes have the names, even if only one of them has another listing.
- Later imports keep each known listing in its corrected home, at any of its addresses, unless
  another home had that id at that address. They judge short exports by the corrected homes. A new
  listing at any of a home's addresses may join it, by the usual rules for that address.
- `undo` keeps corrections, but forgets any listing or address that was first seen in that import.
- An older build didn't save which unchanged rows an export had. A correction takes a short export
  to have had none, unless the home's history shows otherwise. It takes a sold row to have gone
  after a day, or to have stayed for as long as its id stayed open at the other address of a join.

## Buyers
- A home that comes back at a price that the buyer could already pay isn't newly within budget,
  while its count continues. It's still among the day's changes.
- But if it wasn't for sale when the buyer was added, or their budget was raised, they're told once,
  by the next import that has it for sale within their budget. The home needn't change that day, as
  when a second raise has brought the budget up to its price.
- Setting the same budget or a lower one neither grants nor cancels that. Buyers that an older build
  saved are owed nothing until their budget is raised.
- What counts is how the home stood when the budget was set, even if that import is then undone.
  Undoing the import that told them makes it news again.
- A correction prints no alerts. If it leaves a home for sale within a budget, and no home that it
  came from was, that buyer is told once, by the next import that has it so.
- A buyer who awaited a home awaits what a correction makes of it. But the wait is over if a join
  has it for sale at a price that they could already pay, or shows that it was for sale when they
  came. It goes on if a split or an undo then shows that it wasn't back.

## Exports
- An export is a CSV file of the whole market on one day, with English addresses.
- A listing that's missing from a complete export is withdrawn, even if it was pending. If the home
  is active again within the gap, its sale fell through.
- An export is short if it leaves out more than a fifth of the open listings, and at least two, or
  if it's empty while any are open. A listing that's replaced by a new id at the same home isn't
  left out. A short export withdraws nothing at all, not even a listing that it marks as withdrawn.
  Its new listings, prices and sales still count.
- Until the next complete export, listings that short ones add don't raise the number that may go.
  Nor do those that a correction makes count again.
- A new id replaces one listing, even if it's marked sold. An id that the home had before replaces
  none. A listing that's ignored after a sale isn't counted as open.
- A short export whose last line has no line ending is refused, since that line may be cut off.
  So is any other export, without `--complete`, if the previous one's last line had one.
- A withdrawn row of a listing that was never seen is ignored. "Coming soon" counts as withdrawn.
  So if that listing is later active, it's first seen then, and its list date counts.
- Two headings for one column, such as `ID` and `MLS #`, refuse the export. But `Listed` is ignored
  if another heading gives the list date.
- A repeated row counts once, and two different rows for one listing refuse the export. Rows that
  differ only in their list dates are repeats, and the earliest usable date is taken. One id under
  two spellings of one address, such as `4 West` and `4 W`, is two different rows.
- A list date is taken as blank if it isn't written as YYYY-MM-DD, is after the import's date, or is
  over 3,650 days before it. Once the import is saved, one line on standard error says how many rows
  had such a date, whatever their status, and whether or not their listings were known.
- A sold row's price is the sale price, unless it's headed as a list or an asking price.
- A price or an area of 0 is taken as blank.
