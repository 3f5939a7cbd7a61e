# Reviews

## 2027-01-08, of ff06118
Three bugs, all to do with units. None was found in the list dates.

I tried these through the built program:
- List dates at each edge and in other forms, the years 0000 and 9999, and huge prices and gaps.
- Odd units and addresses, other separators, a byte order mark, stray quotes and control characters.
- A data file cut at each byte, with each bit flipped, behind a link, and with 30 writers at once.
- 1,500 random runs of imports, undos, joins, splits and budgets. Nothing panicked, an undo left no
  trace, a join took back a split, and dates changed no price, cut or alert. With no dates, the
  output was that of the build before list dates, whose data files also load.
- 100,000 homes, and 20,000 apartments with no unit at one address (about 5 seconds an import).

### Bug 1: a district or a building with a digit in it merges different apartments
Import these rows on 2027-01-04, and again on 2027-01-05 with A2 `sold`:

    id,address,address line 2,postcode,status,price,type,beds,agent
    A1,10 High St,Dublin 4,D04,active,450000,apartment,2,Ann
    A2,10 High St,Dublin 4,D04,active,400000,apartment,2,Ann

- **Right:** two homes, with A1 still for sale, as with `Ballsbridge` in place of `Dublin 4`.
  SPEC.md says that different apartments are never merged, and NOTES.md that one with a district for
  its unit is followed by its id alone.
- **Got:** one home, with no warning. After A2's sale, `homes` prints "0 homes", though A1 is
  active. If A2 first comes a day after A1, it's reported as "extra listing, cut by 50,000".
- `Building 3` is merged too. And if A1's unit is later completed from `Building 3` to
  `Building 3 Apt 4`, `join A1` is refused with "different apartments can't be joined".

### Bug 2: "Flat One" or "Flat GF" in the address loses its count when it's relisted
Under the headings `id,address,postcode,status,price,type`, import one of these rows each day:

    2027-01-04   A1,"Flat One, 10 High St",62704,active,450000,flat
    2027-01-05   B1,"Flat One, 10 High St",62704,active,425000,flat

- **Right:** "relisted, cut by 25,000" and 2 days, as with `Flat One` in a `unit` column, or with
  `10 High St Apt AA`. README.md lets the unit be in the address, and NOTES.md has a number or a
  letter or two single out an apartment.
- **Got:** A1 is "withdrawn", and B1 is "new" with 1 day and no cut. The report does list it as kept
  apart. `10 High St Flat GF` goes the same way.
- `join` also accepts `Flat One, 10 High St` with `Flat Two, 10 High St`, though README.md says that
  two different apartments can't be joined.

### Bug 3: `show` doesn't find some homes by the address that's printed for them
Import `A1,10 High St,Garden Flat,62704,active,450000,flat` under the headings
`id,address,unit,postcode,status,price,type`. The report calls it `10 High St Garden Flat, 62704`.
Then run `show "10 High St Garden Flat, 62704"`.

- **Right:** its history, since README.md says that `show` takes a home's address.
- **Got:** "no home has that address or listing id", and exit code 1. The same goes for the units
  `Flat One`, `Flat GF` and `Bldg 2 Apt 4`.

### For the owner to decide
README.md or NOTES.md allows each of these. I saw each happen, and each could hurt a user.

Different homes become one, with no warning:
- Two 2-bed apartments with the unit `2nd Floor`, or `PH`. When one sells, the other leaves `homes`.
- Apartment A on floor 1 and apartment A on floor 2, if the floor has a column of its own.
- Two agents' 2-bed apartments at one address, with no unit or type.
- Two 3-bed houses at `Address not disclosed`, since only "undisclosed" and "withheld" are known. At
  900,000 and then 300,000, they give "cut by 600,000".

Days are wrong:
- A home sells on 2027-01-05, and is listed on 2027-06-01 with its old list date of 2026-01-04. It
  shows "listed again, with a new count" and 514 days, which take in the five months as sold.
- A1 has no date at `12 Oka St`, and next day has 2026-10-01 at `12 Oak St`, where it shows 97 days.
  `join A1` lowers that to 2.
- A listing that's first seen on the day of a sale misses that day. Listed on 2027-01-02 and first
  seen on 2027-01-05, it shows 4 days on 2027-01-06, and not 5.

Others:
- A new owner's listing that's open before the sale is seen stays out of `homes` while it's
  unchanged. Two months on it was still hidden, and no report said so.
- If an exporter never ends its last line, a price that's cut off at `45` gives "cut by 449,955".
- An export with a yes-or-no `Listed` column beside `List Date` is refused.
