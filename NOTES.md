# Notes

## Open questions
- **What do the records look like?** SPEC.md doesn't say. Both are read as CSV files with a header.
- **What if the two opening balances differ?** Both are listed as items, month after month. No
  entry is suggested for the difference, since that would be a balancing entry.
- **What if a statement's own running balance doesn't add up?** A line or a statement must be
  missing or mistyped, so the run is refused, with the place and the amount. A slip in the
  cashbook's running balance is listed as an item instead.

## Rules that must always hold
1. Each month's two balances differ by exactly the listed items, to the cent.
2. An outstanding item is listed every month until it clears or is corrected, and never after.
3. Nothing clears twice, and items only clear each other if they agree to the cent.
4. A suspected copying mistake stays a suggestion: it changes no balance and clears no item.
5. No balancing entry is invented: every listed item comes from a line of my files.
6. The balances are the ones in my records, and every wrong running balance is pointed out.
7. My files are never changed.
