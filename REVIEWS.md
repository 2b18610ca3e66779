# Reviews
Bugs 1 to 7 have since been fixed, and so has 9 where products begin with a code. README.md gives what remains, under "Which row has the headings" and "Known limits".

## 8 January 2027, at 403795e
I found four bugs, all in the change list. In each, the command exits with 0 and gives no warning. I found none in sending, storing or fetching a sheet, or in asking by a time.

### What I tried
- 25 odd CSV files, 29 odd dates and numbers, a pipe and a link as the file, wrong tokens and malformed frames.
- Some 50 pairs of sheets made by hand, and 700 drawn catalogs that were shuffled, edited, grown or shrunk.
- 400 random updates with restarts and `--keep 12`. Earlier versions read back exactly, lists equaled those from sending just the two sheets, and times gave what their numbers gave.
- 60 kills while one or two senders were running, which lost no confirmed version. Also data files that were cut short or damaged, and the previous server's data.
- 2,000,000 shuffled rows, 2,000 columns that were sparse or nearly alike, and 400 MB of long cells. No update took over 50 s.

### Bugs
A spaced slash separates rows. Send the first sheet and then the second, and run `changes`. Lists are given below their headings.

**1. A product that's sold by the `pack` hides the new prices.**

    ref,unit,price 1 Jan / A1,kg,1.50 / B2,pack,3.00
    ref,unit,price 8 Jan / A1,kg,1.60 / B2,pack,3.10

By rule 10 in NOTES.md, the heading and both prices should be listed as changed, as they are with `box` in place of `pack`. The program lists no price, and names the column after B2's price:

    column_removed,,,,3,,3.00,,
    column_inserted,,3,,,,3.10,,

It needs no date, and no small sheet. I sent 2,000 products under `Ref,Description,Unit,Net price`, with `pack` as the third one's unit, and raised 988 prices. The list was one column removed and one inserted. With `box` it had all 988. When only 103 rose they were listed, but under the heading `81.77`.

It can also compare one depot with another. From `ref,unit,London,York / A1,kg,1.50,1.60 / B2,pack,3.00,3.10` to `ref,unit,London,York / A1,kg,1.55,1.65 / B2,pack,3.10,3.20`, four prices rise. The list says that A1 fell from 1.60 to 1.55, and has none of the four.

NOTES.md's line on which row has the headings allows this, but rule 10 and README.md's "Dated headings" don't.

**2. With `Price` above the depots' names, one depot's prices are compared with another's.** This is how a spreadsheet exports a merged heading.

    ,Price, / code,London,York / A1,1.50,1.55 / B2,4.00,4.05
    ,Price,, / code,Leeds,London,York / A1,1.90,1.50,1.55 / B2,4.40,4.00,4.05

Leeds is new, and no price has changed. London keeps its heading and all its values, so by NOTES.md it's the same column, and rule 10 forbids pairing two columns because one took the other's place. With `Prices` on top, the list rightly has Leeds inserted and no new price. With `Price`, it has London inserted, and two rises that never happened:

    column_inserted,,3,,,,London,,
    cell_changed,2,2,2,2,code,Price,London,Leeds
    cell_changed,3,2,3,2,A1,Price,1.50,1.90
    cell_changed,4,2,4,2,B2,Price,4.00,4.40

With 2,000 products it listed 2,000 false rises. The same happens when London is dropped or changes places with York, and when `code` is in the top row beside `Price`.

**3. A unit of `pack` gets one size compared with another, even under a `code` heading.**

    code,size,unit,price / A1,1kg,each,1.50 / A1,5kg,pack,6.00
    code,size,unit,price / A1,1kg,pack,1.50 / A1,5kg,case,6.00

No column is headed `pack`, so README.md has these rows told apart from the left, by their size, and rule 7 has each compared with itself. The list should be the two changed units, as it is with `box` in place of `pack`. The program says that a price fell from 6.00 to 1.50:

    row_removed,,,2,,A1,,,
    row_inserted,3,,,,A1,,,
    cell_changed,2,2,3,2,A1,size,5kg,1kg
    cell_changed,2,4,3,4,A1,price,6.00,1.50

**4. Under a title that has the supplier's `Code`, a new product passes for a withdrawn one.**

    Code,AC01, / group,sku,price / dry,A1,1.50 / dry,B2,3.00 / wet,C3,4.25
    Code,AC01, / group,sku,price / dry,A1,1.50 / dry,Z9,3.00 / wet,C3,4.25

Both sheets have the heading `sku`, so by rule 9 B2 is removed and Z9 inserted, as they are with `Account` in place of `Code`. The program lists:

    cell_changed,4,2,4,2,dry,AC01,B2,Z9

### For the owner to decide
I saw each of these. They aren't counted as bugs, since the notes allow them or you may want them, but each could hurt.

- **An empty or cut-off file is published.** A failed export piped into `send` replaces the prices with an empty sheet. A file that's cut inside its last cell turned 13.00 into 1. Should either need confirming?
- **One update under a wrong clock gives wrong invoice prices, with exit 0.** I tried both of these in a simulation.
  - Version 6 was published while the clock read 2000. After the clock was put right, `fetch --at 2027-01-05` gave version 6 and not version 1. No time can reach versions 1 to 5 again.
  - Version 6 was published while the clock was a year fast. Afterwards, `--at` with today's date gave version 5, while plain `fetch` gave 6. This is NOTES.md's second open question.
- **A small change to a heading hides a general price rise.** From `price` to `Price`, or from `price 8th Jan` to `price 15th Jan`, the list is one column removed and one inserted. You've settled the dates, but not the capitals.
- **Headings below the tenth row aren't found.** Under ten rows of titles, `code,price` had the withdrawn B2 listed as changing into the new Z9. Rule 9 and README.md don't mention that limit.
- **Two columns with the same heading can be crossed.** Under `code,price,price`, when `1.50,1.60` became `1.60,1.70` and `3.00,3.10` became `3.10,3.20`, the list had a moved column, and 1.50 rising to 1.70.
- **Unfinished requests can shut out the kitchen, and need no token.** With the server limited to 128 open files, I opened 128 connections and sent five bytes on each. A reader's `changes` was then refused as busy, and still was 18 s later. A request may take five minutes, and rule 8 covers only the places that a token holds.
- **A data file that's cut short after a crash loses confirmed versions, and the server still starts.** I killed the server and cut its log in half, and it came up at version 1 of 4. After a clean stop, the same cut is refused with exit 4.
- **A supplier's formula reaches the kitchen's spreadsheet.** `=1+1` is printed as it is in the change list.

## 8 January 2027, at 4a61969
A second look at the same code, where the review above didn't go. I found five more bugs, numbered on from its four, and again all in the change list. In each, the command exits with 0 and gives no warning. None needs a stray `pack`, `price` or `code`, which is the only trouble that README.md warns of.

### What I tried
- Some 70 pairs of sheets made by hand, with numbers in titles, two rows of headings, missing headings, sizes that look like prices, and codes left blank under the first pack.
- About 2,500 drawn catalogs with packs, sections, repeated rows of headings, footers and line numbers. No kept row was lost or compared with another.
- 600 updates through a proxy that damaged a message or cut the connection. None published a wrong sheet or crashed the server, and sending again always worked.
- Four queued sends of one sheet, with and without the first three being killed. The last always won.
- 24 stops and kills during or just after updates of 400,000 rows, and writes that failed and then worked again. No confirmed version was lost.
- Three suppliers updating or listing 1,500,000 rows by 20 at once. A reader of a small sheet never waited over 0.1 s.
- `fetch`'s output sent back, with odd cells, and a data folder that was removed, replaced or restored.

### Bugs
They're written as above: send the first sheet and then the second, and run `changes`.

**5. A number in a title hides the new prices.**

    Acme,,Week,1 / Ref,Name,Unit,Net price / A1,salt,kg,1.50 / B2,oil,l,3.00
    Acme,,Week,2 / Ref,Name,Unit,Net price / A1,salt,kg,1.60 / B2,oil,l,3.10

`Net price` keeps its heading, so by NOTES.md it's the same column, and both prices should be listed, as they are with `Acme,,,Week 1` on top. The program lists no price:

    column_removed,,,,4,,1,,
    column_inserted,,4,,,,2,,

With 2,000 products, none of 1,000 rises was listed. A title dated `08.01.27` does the same, though `08/01/27` doesn't. So does a title that fills its row, such as `Acme,Leeds,Week 1` over three columns.

The number needn't change. Under `Account,12345` I added Leeds before `London,York` as prices rose, and London's old prices were compared with Leeds's. Under the same title and `Ref,Net,Last net`, I raised 2,000 prices and put the old ones in `Last net`, and no price was listed. Both lists are right with `AC12345`.

NOTES.md's line on which row has the headings doesn't say what happens when a number comes first.

**6. Under depots' names that each span two columns, one depot's prices are compared with another's.** This is how a spreadsheet exports merged headings.

    ,London,,York, / code,each,case,each,case / A1,1.50,15.00,1.20,12.00 / B2,3.00,30.00,2.50,25.00
    ,York, / code,each,case / A1,1.30,13.00 / B2,2.60,26.00

London has gone, and York's four prices have risen. The list should say so, as it does with `,London,London,York,York` and `,York,York` on top. Rule 10 forbids pairing two columns because one took the other's place. The program removes York's `case`, and says that case prices fell, from London's:

    column_removed,,,,2,,London each,,
    column_removed,,,,5,,case,,
    column_moved,,2,,4,,each,,
    cell_changed,3,2,3,4,A1,each,1.20,1.30
    cell_changed,3,3,3,3,A1,case,15.00,13.00
    cell_changed,4,2,4,4,B2,each,2.50,2.60
    cell_changed,4,3,4,3,B2,case,30.00,26.00

With 2,000 products that all rose, it listed 2,000 falls. Depots are also crossed when one is added in front, or two change places. When only half of the prices rose, the lists were right.

**7. Two columns that have no headings are crossed because of one product's price.**

    code,, / A1,1.50,1.60 / B2,3.00,3.20 / C3,4.00,4.30
    code,, / A1,1.60,1.70 / B2,3.00,3.20 / C3,4.00,4.30

Only A1's two prices have changed. README.md says that columns with no headings aren't taken for each other. The program leaves out both rises, and lists falls that never happened:

    column_removed,,,,2,,1.50,,
    column_inserted,,3,,,,1.70,,
    cell_changed,3,2,3,3,B2,1.60,3.20,3.00
    cell_changed,4,2,4,3,C3,1.60,4.30,4.00

With 2,000 products, those two edits gave 1,999 false falls. With `1.61` as A1's new first price, the list was just the two edits.

A column with no heading can also hide a dated one's prices, against rule 10. From `code,1 Jan, / A1,1.50, / B2,3.00,` to `code,8 Jan, / A1,1.60, / B2,3.10,5 Feb`, no price is listed. With `soon` in place of `5 Feb`, both are.

**8. Sizes such as `0.75` and `1.50` are compared with each other when their stock changes.**

    code,litres,stock,price / W1,0.75,in,9.00 / W1,1.50,out,17.00
    code,litres,stock,price / W1,0.75,out,9.00 / W1,1.50,in,17.00

Each row keeps its code, its size, its price and its place. README.md has them told apart from the left, and rule 7 has each compared with itself. The list should be the two changes of stock, as it is with `75cl` and `150cl`. The program lists two new prices:

    row_moved,2,,3,,W1,,,
    cell_changed,2,2,3,2,W1,litres,1.50,0.75
    cell_changed,2,4,3,4,W1,price,17.00,9.00
    cell_changed,3,2,2,2,W1,litres,0.75,1.50
    cell_changed,3,4,2,4,W1,price,9.00,17.00

With 1,000 wines in two sizes, and only their stock redrawn, it listed 226 changes of price. NOTES.md's line on which columns have prices allows this, but rule 7 doesn't.

**9. With one blank heading, prices such as `150p` or `£3` aren't listed.**

    ,Name,Net / A1,salt,150p / B2,oil,300p
    ,Name,Net / A1,salt,160p / B2,oil,310p

`Net` keeps its heading, so both prices should be listed, as they are with `Ref` in the corner, or when they're written as `1.50`. The program names the column after A1's price:

    column_removed,,,,3,,150p,,
    column_inserted,,3,,,,160p,,

It did the same to 2,000 products, in pence and in whole pounds.

### For the owner to decide
I saw each of these too. The notes allow them or don't speak of them, but each could hurt.

- **Packs whose code is written only on the first row can be crossed between products.** I withdrew `A1,salt,1kg,1.50 / ,,5kg,6.00` and added `Z9,saffron,1kg,30.00 / ,,5kg,120.00`, and the list had 6.00 rising to 120.00. When one of 1,000 such products went and every price rose, 88 rows were compared with another product's. Should a blank code mean the one above?
- **After the data is lost or restored, the kitchen's routine can miss an update.** Version numbers are then used again. I published version 2, put back a copy from before it, and sent a sheet in which B2 went from 3.00 to 9.00. That became version 2 as well, so with 2 in `acme.seen` the list was empty, with exit 0. A server whose folder has gone starts again from version 1, with only a warning in its log. README.md says nothing of backups.
- **A data folder that's replaced under a running server takes confirmed updates with it.** I moved the folder aside and put a copy in its place. The next `send` was confirmed, and was gone after a restart. If the folder is deleted instead, `send` is refused.
- **A date above a repeated heading hides a general price rise.** With `London 1 Jan` and `York 1 Jan` above `price,price`, the next week's dates had both columns listed as removed and inserted.
- **A file that's separated by semicolons or tabs is published as one column,** if it has no commas. Each new price is then listed as a row removed and a row inserted.
