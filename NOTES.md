# Notes

## Open questions

- **May a sold sheet be renumbered, moved or merged away?** The spec doesn't say. Each would free a
  sold number while the buyer still has the paper, so each is refused, even after the sheet has come
  back. The price is that a wrong number has to be noticed before the sale.
- **May a limit fall after the first sale?** The spec only forbids a rise, so it may, down to the
  highest live or sold number. It can't be raised back, and a buyer then sees the lower limit.
- **Is there more than one etcher?** The spec speaks of one, so a database holds one etcher's book.

## Rules that must always hold

1. An edition never has two live sheets with one number.
2. An edition never has more live sheets than its limit, and nobody owns number 21 of 20.
3. Once a sheet of an edition has been sold, its limit never rises.
4. My sold number goes to another sheet only after mine is recorded as destroyed.
5. Sheets from different reworkings of a plate never share an edition.
6. A gallery sees and updates only the sheets that it holds.
7. A buyer sees only their own prints, and a count of the others, and changes nothing.
