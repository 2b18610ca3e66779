# Reviews

## 8 January 2027, at 403795e
I found four bugs, all in the change list. In each, the command exits with 0 and gives no warning. I found none in sending, storing or fetching a sheet, or in asking by a time.

### What I tried
- 25 odd CSV files, 29 odd dates and numbers, a pipe and a link as the file, wrong tokens and malformed frames.
- Some 50 pairs of sheets made by hand, and 700 drawn catalogs that were shuffled, edited, grown or shrunk.
- 400 random updates with restarts and `--keep 12`. Earlier versions read back exactly, lists equaled those from sending just the two sheets, and times gave what their numbers gave.
- 60 kills while one or two senders were running, which lost no confirmed version. Also data files that were cut short or damaged, and the previous server's data.
- 2,000,000 shuffled rows, 2,000 columns that were sparse or nearly alike, and 400 MB of long cells. No update took over 50 s.

### Bugs
A spaced slash separates rows. Send the first sheet and then the second, and run `changes`. Lists are given below their headings.

**1. A product that's sold by the `pack` hides the new prices.**

    ref,unit,price 1 Jan / A1,kg,1.50 / B2,pack,3.00
    ref,unit,price 8 Jan / A1,kg,1.60 / B2,pack,3.10

By rule 10 in NOTES.md, the heading and both prices should be listed as changed, as they are with `box` in place of `pack`. The program lists no price, and names the column after B2's price:

    column_removed,,,,3,,3.00,,
    column_inserted,,3,,,,3.10,,

It needs no date, and no small sheet. I sent 2,000 products under `Ref,Description,Unit,Net price`, with `pack` as the third one's unit, and raised 988 prices. The list was one column removed and one inserted. With `box` it had all 988. When only 103 rose they were listed, but under the heading `81.77`.

It can also compare one depot with another. From `ref,unit,London,York / A1,kg,1.50,1.60 / B2,pack,3.00,3.10` to `ref,unit,London,York / A1,kg,1.55,1.65 / B2,pack,3.10,3.20`, four prices rise. The list says that A1 fell from 1.60 to 1.55, and has none of the four.

NOTES.md's line on which row has the headings allows this, but rule 10 and README.md's "Dated headings" don't.

**2. With `Price` above the depots' names, one depot's prices are compared with another's.** This is how a spreadsheet exports a merged heading.

    ,Price, / code,London,York / A1,1.50,1.55 / B2,4.00,4.05
    ,Price,, / code,Leeds,London,York / A1,1.90,1.50,1.55 / B2,4.40,4.00,4.05

Leeds is new, and no price has changed. London keeps its heading and all its values, so by NOTES.md it's the same column, and rule 10 forbids pairing two columns because one took the other's place. With `Prices` on top, the list rightly has Leeds inserted and no new price. With `Price`, it has London inserted, and two rises that never happened:

    column_inserted,,3,,,,London,,
    cell_changed,2,2,2,2,code,Price,London,Leeds
    cell_changed,3,2,3,2,A1,Price,1.50,1.90
    cell_changed,4,2,4,2,B2,Price,4.00,4.40

With 2,000 products it listed 2,000 false rises. The same happens when London is dropped or changes places with York, and when `code` is in the top row beside `Price`.

**3. A unit of `pack` gets one size compared with another, even under a `code` heading.**

    code,size,unit,price / A1,1kg,each,1.50 / A1,5kg,pack,6.00
    code,size,unit,price / A1,1kg,pack,1.50 / A1,5kg,case,6.00

No column is headed `pack`, so README.md has these rows told apart from the left, by their size, and rule 7 has each compared with itself. The list should be the two changed units, as it is with `box` in place of `pack`. The program says that a price fell from 6.00 to 1.50:

    row_removed,,,2,,A1,,,
    row_inserted,3,,,,A1,,,
    cell_changed,2,2,3,2,A1,size,5kg,1kg
    cell_changed,2,4,3,4,A1,price,6.00,1.50

**4. Under a title that has the supplier's `Code`, a new product passes for a withdrawn one.**

    Code,AC01, / group,sku,price / dry,A1,1.50 / dry,B2,3.00 / wet,C3,4.25
    Code,AC01, / group,sku,price / dry,A1,1.50 / dry,Z9,3.00 / wet,C3,4.25

Both sheets have the heading `sku`, so by rule 9 B2 is removed and Z9 inserted, as they are with `Account` in place of `Code`. The program lists:

    cell_changed,4,2,4,2,dry,AC01,B2,Z9

### For the owner to decide
I saw each of these. They aren't counted as bugs, since the notes allow them or you may want them, but each could hurt.

- **An empty or cut-off file is published.** A failed export piped into `send` replaces the prices with an empty sheet. A file that's cut inside its last cell turned 13.00 into 1. Should either need confirming?
- **One update under a wrong clock gives wrong invoice prices, with exit 0.** I tried both of these in a simulation.
  - Version 6 was published while the clock read 2000. After the clock was put right, `fetch --at 2027-01-05` gave version 6 and not version 1. No time can reach versions 1 to 5 again.
  - Version 6 was published while the clock was a year fast. Afterwards, `--at` with today's date gave version 5, while plain `fetch` gave 6. This is NOTES.md's second open question.
- **A small change to a heading hides a general price rise.** From `price` to `Price`, or from `price 8th Jan` to `price 15th Jan`, the list is one column removed and one inserted. You've settled the dates, but not the capitals.
- **Headings below the tenth row aren't found.** Under ten rows of titles, `code,price` had the withdrawn B2 listed as changing into the new Z9. Rule 9 and README.md don't mention that limit.
- **Two columns with the same heading can be crossed.** Under `code,price,price`, when `1.50,1.60` became `1.60,1.70` and `3.00,3.10` became `3.10,3.20`, the list had a moved column, and 1.50 rising to 1.70.
- **Unfinished requests can shut out the kitchen, and need no token.** With the server limited to 128 open files, I opened 128 connections and sent five bytes on each. A reader's `changes` was then refused as busy, and still was 18 s later. A request may take five minutes, and rule 8 covers only the places that a token holds.
- **A data file that's cut short after a crash loses confirmed versions, and the server still starts.** I killed the server and cut its log in half, and it came up at version 1 of 4. After a clean stop, the same cut is refused with exit 4.
- **A supplier's formula reaches the kitchen's spreadsheet.** `=1+1` is printed as it is in the change list.
