# Notes

## Open questions
- The spec doesn't say what a sheet is on the supplier's side. It's taken to be a UTF-8 CSV file whose rows are all equally long.
- The spec names no users. Suppliers compete, so each sheet has a token of its own, and the restaurant group has tokens that only read.

## Rules that must always hold
1. **Last week's sheet stays until the new one is right.** A sheet is replaced only by one whose whole checksum is the one that the supplier offered, and all at once.
2. **Every cell reads exactly as it was written.** An empty cell, `0`, `00` and `007` are four different things.
3. **A wrong guess never reaches the kitchen.** However the rows and columns were matched, an honest sender ends with its own sheet published.
4. **I send only what the server can't work out.** Moved rows and columns cost no cells, and no cell is sent twice, even after a lost connection or a crash.
5. **The change list hides nothing and invents nothing.** Every inserted or removed row and column is in it, and so is each other cell that differs, and no cell that doesn't.
6. **No other supplier can read or replace my sheet.**
