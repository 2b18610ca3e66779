# Notes

## Rules that must always hold
1. **Last week's sheet stays until the new one is right.** A sheet is replaced only by one whose whole checksum is the one that the supplier offered, and all at once.
2. **Every cell reads exactly as it was written.** An empty cell, `0`, `00` and `007` are four different things.
3. **A wrong guess never reaches the kitchen.** However the rows and columns were matched, an honest sender ends with its own sheet published.
4. **I send only what the server can't work out.** Rows and columns that are recognized cost no cells when they move, and no cell that the server has saved is sent twice, even after a lost connection or a crash.
5. **The change list hides nothing and invents nothing.** Every inserted or removed row and column is in it, and so is each other cell that differs, and no cell that doesn't.
6. **No other supplier can read or replace my sheet.**
7. **A pack is compared with itself.** A row that keeps its code and its pack is compared with its own old row, and never with another pack's, wherever it has moved and whatever its price is now.
8. **No supplier can keep the kitchen from its change lists by holding the server's places.** A reader's `changes` or `fetch --at` never waits for a place that a supplier's token holds, whether that supplier is sending or reading.
9. **Under a heading that names the code, a product is never compared with one that has another code.** That takes such a heading in both sheets. Titles, the row of headings and rows whose code is empty have no code.
10. **A column whose heading changes only in its date, and is otherwise its own, has every changed cell listed.** That includes the heading's own cell. Two columns are never paired just because one took the other's place.
11. **A kept version reads exactly as it was published,** whatever is sent later, and after any crash.
12. **The list between two versions depends on those two sheets alone,** and not on what came between. It's the list that there would have been if the later had been sent straight after the earlier.
13. **A version that isn't kept is refused,** and never answered from another.
14. **Asking by a time gives exactly what asking by that version's number gives.** That includes the refusal of a version that has gone.
15. **A time never brings us a price that was published after it,** going by the second that `history` gives.
16. **Below the headings, a unit of `pack` is treated like any other unit.**
17. **A column that alone has its heading and its depot's name in both sheets, merged or not, is compared with its old one.**

## Other rules
- A token that may not use a sheet gets the same refusal whether or not the sheet exists.
- Settled by the owner: a sheet is a UTF-8 CSV file whose rows are all equally long.
- Settled by the owner: each sheet has a token of its own, and connections aren't encrypted.
- Settled by the owner: no more forms count as dates, and a sender that needs minutes to receive one question may be dropped.
- Settled by the owner: an update's answers have no time limit, and suppliers get at most half of the connections.
- Settled by the owner: a product whose code is its own may change its pack and its price in one row. One that has several packs, and swaps one for another at a new price, is listed as an edit if up to 5% of the sheet's rows are further packs, and otherwise as a removal and an insertion.
- Settled by the owner: rule 7 outranks "from the left", so prices count last in telling packs apart.
- Settled by the owner: only the headings in README.md name the code or the pack, and suppliers needn't use them. The guess stays as it is.
- Settled by the owner: `item` and `heading` are never shortened, so a heading of 256 KiB turns 2,000 new prices into a list of 524 MB.
- Settled by the owner: a dropped version's time is kept for good, outside `--keep` and the 512 MiB.
- Settled by the owner: where the server's clock was set back, rule 15 wins, so an earlier time never gives a version whose time is still to come.
- Settled by the owner: a lone depot that takes another's place is compared with it.
- Settled by the owner: the findings under "Known limits" in README.md stay as they are.
- A cell is its CSV value. Needless quotes, line endings and a byte-order mark aren't kept, and `fetch` ends lines with LF.
- A row of another width than the first is refused, with its line number. One of over 2,000 cells is told that limit as well. A blank line is a row of one empty cell.
- Cells are printed as they are, so a spreadsheet that opens the output may run one that begins with `=`.
- A sheet's latest offer wins. An earlier sender is refused at its next save, and its progress is kept only if both offered the same sheet.
- If both versions are missing, the refusal names the earlier, even where that's the default. So `changes --at 9` names version 8 if the newest is 5.
- A sheet that has never been published has no versions, so `history`, `--at` and `--since`, with any number or time, are all told that it hasn't been published.
- A read takes its versions when its request arrives, before any wait for a place. Whoever may read a sheet may read its versions.
- Plain `changes` prints the list that was made when the current version was published, even by an older server. With `--since` or `--at`, it's made afresh under today's rules.
- A time stands for the highest version that had been published by the end of that second, even where the clock was set back between versions.
- A time is refused with exit 1 if it may fall in a version whose time an older server didn't keep. But a time that isn't past yet stands for the current version, even if that has no time.
- Times are turned into numbers before anything else is looked up, `--at`'s first. So an `--at` before the first version exits with 1 whatever `--since` is, and a `--since` that comes to a later version exits with 2 whether or not either is kept.
- A time has a capital `T` and `Z`, no fraction and no leap second, and its year has four digits.
- A version number past 2^63 - 1 is a bad option, and not a version that's still to come.
- An unfinished update is kept until that sheet's next offer. One that fails its checksum is discarded.
- Sending the current sheet again makes no new version, and leaves the change list as it was. An empty file publishes an empty sheet.
- Where a column's edits are crowded, strips of up to 16 cells are fetched whole, unchanged cells included.
- The change list counts rows and columns from 1, with the headings as an ordinary row. `item` is the row's first cell, and `heading` the column's first that isn't empty, below any title. A heading that's missing takes in the cell above it, and one that's repeated takes in the name that covers it, as in `London price`.
- README.md's rule finds the row of headings, and the code, the pack and the prices go by that row alone. An empty heading takes such a name from the nearest cell above. The rows above are titles, and play no part in choosing the key.
- If that row doesn't name the code, the pack, `price` or `cost`, and is half empty or has a number but no dated price, the sheet may have no headings, so columns are matched by their values first, and a date that has another below it is taken for a value.
- A column that has no heading is shown under its first value, but is matched by its values. Failing that, it's the same column if it keeps its first value and its place among as many such columns. No column has a heading if the row that should have them is a product.
- A name that covers every column with some heading may be a title, so those columns still count as keeping their heading when it changes.
- In a heading's date, the day is 1 to 31 in one or two digits. A heading may be just a date. A dated `code` or `pack` doesn't name the code or the pack.
- An inserted or removed row or column is one line of the change list, without its cells. Only the fewest moves that explain the new order are listed.
- In the change list, a column is the same one if it keeps its heading, apart from any date, or about 70% of its values. Of several such columns, it's the one that differs in the fewest cells, counted over a sample of the rows where there are very many. A row is the same one if it keeps a code that's its own, or a shared code and a cell that told that code's old rows apart. So is one that keeps its key, which is the leftmost columns that tell 95% of the old rows apart, or that alone has all of its other cells, unless rule 9 forbids it.
- Of several headings that name the code, the first whose column is in both sheets counts, or else the first in each. Any text below it is a code, so a reworded footnote in that column is listed as removed and inserted.
- A row whose code is empty is known by the leftmost other columns that tell the rows apart, such as its name.
- A column that kept under a quarter of its values, such as a date, is left out of the key, unless most rows can't be found without it.
- Where no heading names the code, it's the leftmost column that has under two rows to a value, or that's in the key and has up to 20. Where a sheet has one, prices and line numbers are never in the key.
- Rows that share a code or a key are told apart by a column that's headed as the pack, and then by their other columns, from the left. A column in which their old rows were all alike, such as the name, counts after those that differed, and prices count after both.
- A column has prices if a third of its values are numbers and its heading has the word `price` or `cost`, or if a third end in two decimal places and it isn't the first. It has line numbers if a third of its rows have whole numbers, which rise and never pass their row's own number.
- The server drops a client that's silent for two minutes, or that reads nothing for one, so save a long change list to a file before paging through it. A token can run two updates, change lists or `fetch --at` at once, and a request that waits 130 s for its turn is told to try later.
- A request has five minutes to arrive, and an update's answers have no limit. A command gives up on a server that's silent for five minutes, to which `send` adds a second for each 100 bytes of its last answer.
- A command exits with 2 for a bad option, a `--since` that comes after `--at`, or a missing token, with 101 if it can't write its output, and with 1 for any other failure. The server exits with 3 if its data is in use, and 4 if it's damaged.
