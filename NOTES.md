# Notes
There are no open questions.

## Rules that must always hold
1. Different apartments in one building are never merged. README.md's limits say where the program
   can't tell them apart.
2. A day counts once, even when two agents list the same home, or joined listings overlap.
3. A relisting within the chosen gap continues the old count, unless the home sold in between.
4. A suspiciously short export withdraws nothing.
5. An import never changes what's remembered of earlier days, and one that fails changes nothing.
6. A buyer is only told of homes that are for sale within their budget, and is told whenever a cut
   brings one into it.
7. A buyer hears of a home's return once at most.
8. A correction changes no other home and nothing that a listing said, so splitting what was joined
   gives back both histories. One that's refused changes nothing.
9. A list date never changes a price, a cut, or which homes a buyer is told of.

The rest are the rules that neither SPEC.md nor README.md gives. They use README.md's words *open*,
*ignored*, *live* and *short*.

## Exports
- Two headings for one column, such as `ID` and `MLS #`, refuse the export.
- A repeated row counts once, and two different rows for one listing refuse the export. Rows that
  differ only in their list dates are repeats, and the earliest usable date is taken. One id under
  two spellings of one address, such as `4 West` and `4 W`, is two different rows.
- Bad list dates are counted in every row, whatever its status, but only once the import is saved.
- A sold row's price is the sale price, unless it's headed as a list or an asking price. A price or
  an area of 0 is taken as blank.
- A withdrawn row of a listing that was never seen is dropped. "Coming soon" counts as withdrawn, so
  if that listing is later active, it's first seen then.
- A pending listing that a complete export leaves out is withdrawn too. If the home is active again
  within the gap, its sale fell through.
- A listing isn't left out if a new id at the same home replaces it. A new id replaces one listing,
  even if it's marked sold. An id that the home had before replaces none.
- A short export doesn't even withdraw a listing that it marks as withdrawn. Its new listings,
  prices and sales still count.
- Until the next complete export, listings that short ones add don't raise the number that may go.
  Nor do those that a correction makes live again.
- A last line looks cut off if it has no line ending, and either the export is short or the previous
  export's last line had one.

## Linking
- A row can only join a home that has an address with the same tidied street, unit and postcode.
  There, a known listing id decides. Otherwise the details have to agree: the same beds and baths
  with an area within 10%, or each off by at most one with an area within 2%. A blank agrees with
  anything. A row that fits several homes joins the one that it fits exactly, or starts a new one.
- A known listing whose whole unit goes from `West` to `W` keeps its home, but not the other way.
- A home's details are the last that an open listing gave, counting its known listings' rows in that
  export. A sold or withdrawn row only fills in blanks.
- Where no unit singles out an apartment, a new listing joins no home if its type or the home's
  mentions one, as "Condo/Townhouse" does. If neither has a known type, it joins none if the
  building has any other unit, even a district, or if one agent has two open listings at that
  address in that export.
- A listing whose address column has the word "undisclosed" or "withheld", in any case, is followed
  by its id alone, whatever its type or unit.
- The day's report lists each new home that was kept apart from another at the same place.

## Counting
- The first day that a home is seen for sale counts, and so does the latest export's. The day on
  which it's found withdrawn, under contract or sold doesn't. A day without an export is like the
  day before it.
- The gap runs from the day of the withdrawal to that of the return, so Friday to Monday is 3 days.
  A contract only pauses the count, however long it lasts.
- A sale fell through if the home returns within the gap of being found sold, and that day one of
  its listings goes from sold to active or pending. The count goes on, without the days marked sold.
  Active reads "sale fell through", and pending reads "under contract".
- A withdrawn listing that's later marked sold keeps its count, even after the gap.
- A list date's days end the day before the listing's first export, and belong to the count in which
  it was first seen. A history's lines, the names of changes, the gap and restarts go by the
  exports' dates alone. "Newly sold, under contract or withdrawn", which cancels an earlier date,
  goes by the corrected history. It takes in a home that's first seen so, or that goes from one of
  those to another, but not a late sale price.
- A new gap applies to the past too. A report that's printed again uses today's gap and buyers.
- The first price and the cuts start again with the count. Only active listings' prices are
  compared.

## Several listings of one home
- If one listing is active and another pending, and their news is of the same day, pending wins.
- The listing that sells the home gives the sale price. If several live ones sell on one day, it's
  the first by id. Of several that weren't live, it's the one that the home had first.
- The other listings are ignored until one changes its asking price, goes back on sale, or goes from
  sold to pending. That's later news than the sale, so if it's then withdrawn, so is the home.
- When the listing that sold the home goes back to active or pending, the open listings that were
  ignored for that sale count again. One that was already ignored for an earlier sale, which still
  stands, waits for that sale to fall through.
- A listing that first appears on the day of a sale starts its count with the next export. The days
  from its list date are in the count that the sale ends, and in the next too if it's still live.
- A sold row of a listing that was neither live nor ignored sells the home once it has no live
  listing, unless one has gone on sale, changed its price or gone under contract since. But if the
  row first turns up while the export has the home active and for sale, it's an old sale, and is
  ignored.

## Corrections
- A corrected home's history and details are worked out again by today's rules, as if just its
  listings had always been linked. That goes for reprinted reports too, and for its place among
  homes with as many days.
- A join compares units even in two buildings. The order of their numbers and letters matters, but
  not that of their positions.
- A home has just the addresses that its listings came with, and `show` finds it by any. It's shown
  under the one first seen latest (on one day, with the later id), but under a withheld one only if
  it has no other. Spellings of one address are one address, and a split may keep the home's.
- One id at two of a home's addresses is one listing. If an export has it at both, the row at the
  address that the home had later counts, unless it's withdrawn. Its list date is that of the row
  that counted when it was first seen, so a join can lower the days. A split gives each address its
  own date again.
- An address with no unit finds its whole building. But if that gives `join` more than two homes,
  one that's given exactly as it's printed finds just the homes at that very address.
- In `split`, an id names that listing at every address. An address with no unit names the listings
  that came with no unit, or the whole building's if none did. It's refused if two homes have the
  names, even if only one of them has another listing.
- Later imports keep each known listing in its corrected home, at any of its addresses, unless
  another home had that id at that address. They judge short exports by the corrected homes. A new
  listing at any of a home's addresses may join it, by the usual rules for that address.
- `undo` forgets any listing or address that was first seen in that import, and keeps the
  corrections of the others.

## Buyers
- A buyer waits for each home that wasn't for sale when they were added, or their budget was raised.
  They're told by the next import that has it for sale within their budget, even if it didn't change
  that day. Setting the same budget or a lower one neither starts nor ends a wait.
- What counts is how the home stood when the budget was set, even if that import is then undone.
  Undoing the import that told them makes it news again.
- A correction prints no alerts. If it leaves a home for sale within a budget, and no home that it
  came from was, that buyer waits for it.
- A buyer who waited for a home waits for what a correction makes of it. But the wait is over if a
  join has it for sale at a price that they could already pay, or shows that it was for sale when
  they came. It goes on if a split or an undo then shows that it wasn't back when it was joined.

## Files from earlier builds
- A build from before README.md's rules for apartments tidied addresses more simply. Its addresses
  are read again by today's rules. Two spellings that it kept apart are still two addresses, and a
  new listing goes to the one that it's spelled like. A known listing keeps its home under any
  spelling that that build took for the same.
- Listings that were first seen by a build from before list dates have none.
- For the days imported by a build from before `join` and `split`, a correction takes a short export
  to have had no unchanged rows, unless the home's history shows otherwise. It takes a sold row to
  have gone after a day, or to have stayed for as long as its id stayed open at the other address of
  a join. Each part of a split gets the home's details. So a split may not give back the history
  that such a build made.
- A buyer saved by a build from before buyers waited waits for nothing until their budget is raised.
  A changed asking price that such a build imported overrules no contract.
