# Notes

## Open questions
- **What does an export look like?** SPEC.md doesn't say. It's taken to be a CSV file of the whole
  market on one day, with English addresses.
- **Do days under contract count as days for sale?** Taken as no. The count pauses, and goes on if
  the sale falls through.
- **What's suspiciously short?** Taken as leaving out more than a fifth of the open listings. Such
  an export withdraws nothing at all, not even a listing that it marks as withdrawn.
- **Can a sale fall through once it's marked sold?** Taken as no. The next listing starts a new count.
- **Has a home "just entered" a budget if it comes back at a price that the buyer could already
  pay?** Taken as no, while its count continues. It's still among the day's changes.

## Rules that must always hold
1. Different apartments in one building are never merged.
2. A day counts once, even when two agents list the same home.
3. A relisting within the chosen gap continues the old count.
4. A suspiciously short export withdraws nothing.
5. An import never changes what's remembered of earlier days, and one that fails changes nothing.
6. A buyer is only told of homes that are for sale within their budget, and is told whenever a cut
   brings one into it.
