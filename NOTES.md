# Notes

## Rules that must always hold
A name in quotes is the part of "Known limits" in README.md that has a rule's limits.

1. **Last week's sheet stays until the new one is right.** A sheet is replaced only by one whose whole checksum is the one that the supplier offered, and all at once.
2. **Every cell reads exactly as it was written.** An empty cell, `0`, `00` and `007` are four different things.
3. **A wrong guess never reaches the kitchen.** However the rows and columns were guessed, an honest sender ends with its own sheet published. See "The server" for very slow links.
4. **I send only what the server can't work out.** Rows and columns that are recognized cost no cells when they move, and no cell that the server has saved is sent twice, even after a lost connection or a crash.
5. **The change list hides nothing and invents nothing.** Every inserted or removed row and column is in it, and so is each other cell that differs, and no cell that doesn't. See "Headings" and "Products".
6. **No other supplier can read or replace my sheet.** See "The server" for unencrypted connections.
7. **A pack is compared with itself.** A row that keeps its code and its pack is compared with its own old row, and never with another pack's, wherever it has moved and whatever its price is now. See "Products".
8. **No supplier can keep the kitchen from its change lists by holding the server's places.** A reader's `changes` or `fetch --at` never waits for a place that a supplier's token holds, whether that supplier is sending or reading. See "The server" for unfinished requests.
9. **Under a heading that names the code, a product is never compared with one that has another code.** That takes such a heading in both sheets. Titles, the row of headings and rows whose code is empty have no code. See "Headings".
10. **A column that alone has its heading and its depot's name in both sheets, merged or not, is compared with its old one.** So is one whose heading changes only in its date, and is otherwise its own, and every changed cell is listed, the heading's included. Two columns are never paired just because one took the other's place. See "Headings".
11. **A kept version reads exactly as it was published,** whatever is sent later, and after any crash. See "The server" for lost or restored data.
12. **The list between two versions depends on those two sheets alone,** and not on what came between.
13. **A version that isn't kept is refused,** and never answered from another.
14. **Asking by a time gives exactly what asking by that version's number gives.** That includes the refusal of a version that has gone.
15. **A time never brings us a price that was published after it,** going by the second that `history` gives. See "The server" for a wrong clock.
16. **Below the headings, a unit of `pack` is treated like any other unit.** See "Headings".

## Other rules
### Files and updates
- A cell is its CSV value. Needless quotes, line endings and a byte-order mark aren't kept, and `fetch` ends lines with LF.
- A row of another width than the first is refused with its line number, and one of over 2,000 cells is told that limit. A blank line is a row of one empty cell.
- A sheet's latest offer wins, and an earlier sender is refused at its next save. An unfinished update is kept until that sheet's next offer, which goes on from it only if it has the same cells. One that fails its checksum is discarded.
- Sending the current sheet again makes no new version, and leaves the change list as it was.
- Where a column's edits are crowded, strips of up to 16 cells are fetched whole, unchanged cells included.

### Versions and times
- A sheet that has never been published has no versions, and every read of it is told so.
- A read takes its versions when its request arrives, before any wait for a place.
- Plain `changes` prints the list that was made when the current version was published, even by an older server. With `--since` or `--at`, it's made afresh under today's rules.
- If both of a list's versions are missing, the refusal names the earlier, even where that's the default. So `changes --at 9` names version 8 if the newest is 5.
- A time stands for the highest version that had been published by the end of that second, even where the clock was set back. Before the first version, `--since` means version 0, and `--at` is refused.
- A version's time is kept for good, outside `--keep` and the 512 MiB. If an older server saved none, `history` leaves it empty, and a time that isn't past yet still stands for such a current version.
- One option may have a number and the other a time. Times are turned into numbers first, `--at`'s before `--since`'s. So an `--at` that's too early exits with 1 whatever `--since` is, and a `--since` that comes to a later version exits with 2 whether or not either is kept.
- A time has a capital `T` and `Z`, a year of four digits, no fraction and no leap second. Any other form is a bad option, as is a version's number past 2^63 - 1.

### Headings
- The search for the headings starts at the first row that names the code, or else the price, or else has more than a first cell. It passes over later rows that have only a first cell. A row that begins with a code (one word that has a digit) and has a number is a product. It names nothing, and if the search ends there, no column has a heading.
- A row of words has no number, doesn't begin with a code, and is fuller than any row between it and the title. A cell that has a digit outside any date is a gap only if the cell that fills it has none.
- An empty heading takes in the cell above it, and names the code, the pack or a price if the nearest cell above does. Titles play no part in choosing a row's key.
- The program isn't sure that a sheet has headings if their row doesn't name the code, the pack, `price` or `cost`, and is half empty or has a number but no dated price. A date there that has another below it is taken for a value.
- In a heading's date, the day is 1 to 31 in one or two digits, and the month is in full or in three letters. A heading may be just a date. A dated `code` or `pack` names nothing.

### Columns
- Of several columns that could be the same one, it's the one that differs in the fewest cells, counted over a sample of the rows where there are very many.
- A name that covers every column with some heading may be a title, so those columns still count as keeping their heading when it changes.
- A column that has no heading, and doesn't keep its values, is still the same one if it keeps its first value and its place among as many such columns.
- A column has prices if a third of its values are numbers and its heading has the word `price` or `cost`, or if a third end in two decimal places and it isn't the first. It has line numbers if a third of its rows have whole numbers, which rise and never pass their row's own number.

### Rows
- Of several headings that name the code, the first whose column is in both sheets counts, or else the first in each. Any text below it is a code, so a reworded footnote in that column is listed as removed and inserted.
- A row is also the same one if it keeps its key, which is the leftmost columns that tell 95% of the old rows apart. A column that kept under a quarter of its values is left out of it, unless most rows can't be found without that column. Where a sheet has a code, so are prices and line numbers.
- A guessed code is the leftmost column that has under two rows to a value, or that's in the key and has up to 20. A row whose code is empty is known by the leftmost other columns that tell the rows apart, such as its name.
- Among rows that share a code or a key, a column in which their old rows were all alike, such as the name, counts after those that differed, and before prices.
- A product whose code is its own may change its pack and its price in one row. One that has several packs, and swaps one for another at a new price, is listed as an edit if up to 5% of the sheet's rows are further packs, and otherwise as a removal and an insertion.

### Waits and exits
- An update, `changes` and `fetch --at` each take one of the server's places, and a token can hold two. The other commands need none.
- A request has five minutes to arrive, and an update's answers have no limit. The server drops a client that's silent for two minutes, or that reads nothing for one, so save a long list to a file before paging through it.
- A command gives up on a server that's silent for five minutes, to which `send` adds a second for each 100 bytes of its last answer.
- A command exits with 2 for a bad option or a missing token, with 101 if it can't write its output, and with 1 for any other failure. The server exits with 3 if its data is in use, and 4 if it's damaged.
