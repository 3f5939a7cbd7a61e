# Reviews

## 2027-01-08, of ff06118
Three bugs, all to do with units. None was found in the list dates.

I tried these through the built program:
- List dates at each edge and in other forms, the years 0000 and 9999, and huge prices and gaps.
- Odd units and addresses, other separators, a byte order mark, stray quotes and control characters.
- A data file cut at each byte, with each bit flipped, behind a link, and with 30 writers at once.
- 1,500 random runs of imports, undos, joins, splits and budgets. Nothing panicked, an undo left no
  trace, a join took back a split, and dates changed no price, cut or alert. With no dates, the
  output was that of the build before list dates, whose data files also load.
- 100,000 homes, and 20,000 apartments with no unit at one address (about 5 seconds an import).

### Bug 1: a district or a building with a digit in it merges different apartments
Import these rows on 2027-01-04, and again on 2027-01-05 with A2 `sold`:

    id,address,address line 2,postcode,status,price,type,beds,agent
    A1,10 High St,Dublin 4,D04,active,450000,apartment,2,Ann
    A2,10 High St,Dublin 4,D04,active,400000,apartment,2,Ann

- **Right:** two homes, with A1 still for sale, as with `Ballsbridge` in place of `Dublin 4`.
  SPEC.md says that different apartments are never merged, and NOTES.md that one with a district for
  its unit is followed by its id alone.
- **Got:** one home, with no warning. After A2's sale, `homes` prints "0 homes", though A1 is
  active. If A2 first comes a day after A1, it's reported as "extra listing, cut by 50,000".
- `Building 3` is merged too. And if A1's unit is later completed from `Building 3` to
  `Building 3 Apt 4`, `join A1` is refused with "different apartments can't be joined".

### Bug 2: "Flat One" or "Flat GF" in the address loses its count when it's relisted
Under the headings `id,address,postcode,status,price,type`, import one of these rows each day:

    2027-01-04   A1,"Flat One, 10 High St",62704,active,450000,flat
    2027-01-05   B1,"Flat One, 10 High St",62704,active,425000,flat

- **Right:** "relisted, cut by 25,000" and 2 days, as with `Flat One` in a `unit` column, or with
  `10 High St Apt AA`. README.md lets the unit be in the address, and NOTES.md has a number or a
  letter or two single out an apartment.
- **Got:** A1 is "withdrawn", and B1 is "new" with 1 day and no cut. The report does list it as kept
  apart. `10 High St Flat GF` goes the same way.
- `join` also accepts `Flat One, 10 High St` with `Flat Two, 10 High St`, though README.md says that
  two different apartments can't be joined.

### Bug 3: `show` doesn't find some homes by the address that's printed for them
Import `A1,10 High St,Garden Flat,62704,active,450000,flat` under the headings
`id,address,unit,postcode,status,price,type`. The report calls it `10 High St Garden Flat, 62704`.
Then run `show "10 High St Garden Flat, 62704"`.

- **Right:** its history, since README.md says that `show` takes a home's address.
- **Got:** "no home has that address or listing id", and exit code 1. The same goes for the units
  `Flat One`, `Flat GF` and `Bldg 2 Apt 4`.

### For the owner to decide
README.md or NOTES.md allows each of these. I saw each happen, and each could hurt a user.

Different homes become one, with no warning:
- Two 2-bed apartments with the unit `2nd Floor`, or `PH`. When one sells, the other leaves `homes`.
- Apartment A on floor 1 and apartment A on floor 2, if the floor has a column of its own.
- Two agents' 2-bed apartments at one address, with no unit or type.
- Two 3-bed houses at `Address not disclosed`, since only "undisclosed" and "withheld" are known. At
  900,000 and then 300,000, they give "cut by 600,000".

Days are wrong:
- A home sells on 2027-01-05, and is listed on 2027-06-01 with its old list date of 2026-01-04. It
  shows "listed again, with a new count" and 514 days, which take in the five months as sold.
- A1 has no date at `12 Oka St`, and next day has 2026-10-01 at `12 Oak St`, where it shows 97 days.
  `join A1` lowers that to 2.
- A listing that's first seen on the day of a sale misses that day. Listed on 2027-01-02 and first
  seen on 2027-01-05, it shows 4 days on 2027-01-06, and not 5.

Others:
- A new owner's listing that's open before the sale is seen stays out of `homes` while it's
  unchanged. Two months on it was still hidden, and no report said so.
- If an exporter never ends its last line, a price that's cut off at `45` gives "cut by 449,955".
- An export with a yes-or-no `Listed` column beside `List Date` is refused.

## 2027-01-08, second review, of da76b70
Four more bugs: three with addresses, and a small one with sale prices. The program is the one that
was reviewed above, so bugs 1 to 3 stand, and the numbers go on from there.

I tried these through the built program:
- About 60 pairs of addresses, mostly two spellings of one home, as a relisting and then a `join`.
- Late, old and repeated sales, second agents who lag behind, and undoing an import after a `split`.
- 1,000 random runs with two agents, short exports and a changing budget, each with and without
  joins that were split again at once. No short export withdrew a home, no cut into a budget went
  untold, no alert was over budget, and the join and split changed no home's figures.
- A year of daily imports of 10,000 homes, with 300 buyers. No command took over 1.2 seconds.
- Exports in UTF-16, in Latin-1, with CR line endings and from a pipe, the export and the data file
  in each other's place, a save that fails, and output to a full disk. All were handled well.

The rows below go under the headings `id,address,unit,postcode,status,price,type,agent`.

### Bug 4: apartments with no unit are merged if the street has a "#", or the unit is `\N`
Import A1 on 2027-01-04, both rows on 2027-01-05, and both with A2 `sold` on 2027-01-06:

    A1,100 Highway #7,,62704,active,450000,condo,Ann
    A2,100 Highway #7,,62704,active,400000,condo,Ann

- **Right:** two homes, with A1 still for sale, as with `100 Highway 7`. SPEC.md says that different
  apartments are never merged, and NOTES.md that one with no unit is followed by its id alone.
- **Got:** "extra listing, cut by 50,000", with no warning. After the sale, `homes` has "0 homes".
- The same goes for the addresses `#10 High St` and `Apartment at 10 High St`, and for `10 High St`
  with the unit `\N`, which is how a database writes a blank. With `NULL`, they're kept apart.

### Bug 5: one comma loses a flat's count, and `join` can't put it right
    2027-01-04   A1,"Flat 4, Rose Court, High St",,62704,active,450000,flat,Ann
    2027-01-05   B1,"Flat 4 Rose Court, High St",,62704,active,425000,flat,Ann

- **Right:** "relisted, cut by 25,000" and 2 days, as with `Flat 4, Rose Court` and
  `Flat 4 Rose Court`. Both are Flat 4, and SPEC.md has a relisting continue the count. Failing
  that, README.md says that `join` mends a missed link, unless the apartments are different.
- **Got:** A1 is "withdrawn", and B1 is "new" with 1 day and no cut. The report doesn't list it as
  kept apart. `join A1 B1` is refused with "different apartments can't be joined".
- These pairs go the same way: `10 High St Apt 4, Bldg 2` and `10 High St Apt 4 Bldg 2`; the unit
  `4` and any of `Apt-4`, `Apt4`, `Unit Number 4` and `4.0`; and `10 High St Apt 4` with a blank
  unit, and with the unit `0` or `Rose Court`.

### Bug 6: a word and its abbreviation differ in a unit, or after a "#"
    2027-01-04   A1,10 High St,4 West,62704,active,450000,flat,Ann
    2027-01-05   B1,10 High St,4 W,62704,active,425000,flat,Ann

- **Right:** "relisted, cut by 25,000" and 2 days. NOTES.md says that a word and its abbreviation
  are the same everywhere, and West is W in a street.
- **Got:** as in bug 5, "withdrawn" and "new" with no warning, and `join` is refused. That's so even
  if the second row keeps the id A1.
- These pairs go the same way: the units `Building 2 Apt 4` and `Bldg 2 Apt 4`, or `First Floor` and
  `1st Floor`; and houses at `100 Highway #7 East` and `100 Highway #7 E`, or `Lot #5 Oak Street`
  and `Lot #5 Oak St`. `100 Ste Genevieve Dr` and its `Drive` are missed too, but can be joined.

### Bug 7: of two late sales on one day, the price isn't the first by id
Import `B1,12 Oak St,,62704,active,450000,house,Bo` on 2027-01-04. Add another agent's A1 for that
house on 2027-01-05, and have both `withdrawn` on 2027-01-06. On 2027-01-07, have A1 `sold` at
440000, and B1 `sold` at 450000.

- **Right:** "sold for 440,000", as when they weren't withdrawn first. NOTES.md says that if several
  sell on one day, the first by id gives the price.
- **Got:** "sold for 450,000".

### For the owner to decide
README.md or NOTES.md allows each of these, or could be read so. I saw each happen.

Sales:
- A1 sells for 440,000. Next day an old sale of that house turns up under another id, and `show` has
  "sale price given as 200,000". A1's own later correction to 441,000 is then ignored.
- An old sale that first turns up between a withdrawal and a relisting three days later sells the
  home. Its 30 days and its cut of 25,000 are dropped from the count.
- After a sale, the second agent's stale row is missing from one export and back in the next. The
  sold home is then "listed again, with a new count", and buyers are told of it.
- A pending listing that leaves the exports without being marked sold is taken as withdrawn. If its
  new owner lists it 60 days later, that's "sale fell through, relisted, raised by 150,000".

Linking:
- An untyped 1-bed with no unit joins a house whose beds are blank, as "cut by 700,000", though the
  building has known units. NOTES.md would take it for an apartment, but a test wants the link.
- The other way round, an untyped house's relisting is kept apart if another listing there has a
  district for its unit, though that's no known unit.
- A house loses its count with no warning if only one of its listings has a district or `0` for its
  unit, or if `12A` becomes `12 A`. So does an apartment whose `4` becomes `04`. `join` mends these.

Corrections and buyers:
- If a listing is split off, and the import that first had it is undone and repeated, the wrong link
  and its false cut are back, with no warning. README.md advises that undo to mend a list date.
- If two lookalike houses within a budget are linked and then split, the buyer never hears of the
  second.
- Kim comes with 400,000 while a home is withdrawn, and it returns at 450,000. Raising her budget to
  450,000 tells her of it, but not if it was first joined by mistake to a home that had stayed for
  sale, and split again.

Exports:
- The very first export isn't checked for a cut-off last line. A price that's cut off at `45` is
  saved as the first price, and buyers are told of it.
