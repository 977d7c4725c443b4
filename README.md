# Committee by lot with quotas
`lot` counts every committee that meets overlapping quotas, publishes each volunteer's exact chance, and turns a number that was drawn in public into one committee. It has no randomness of its own, so any member can repeat the draw.

Build it with `stet build -o tmp/lot`.

## Holding a draw
**1. Write two CSV files,** in UTF-8. Names and categories may be in Arabic. Keep each row on one line, and don't type `"` for "same as above": a file is refused if any cell spans lines.
- [The volunteers](example/volunteers.csv) have a `name` column, and a column for each attribute.
- [The quotas](example/quotas.csv) have the columns `attribute,category,min,max`. Every category of those attributes needs a row, and a blank sets no limit.

**2. Publish both files and the chances,** before any number is drawn.

    tmp/lot chances example/volunteers.csv example/quotas.csv --seats 5

[The report](example/chances.txt) gives the number of valid committees, names anyone who is shut out or guaranteed a seat, and says how to roll a number with a ten-sided die. It starts with each file's SHA-256, so that a later change to either one shows. Check that it lists every volunteer once. Every report also names any "Columns without quotas". Those are ignored, so check that no attribute is among them. In the tables, Arabic cells have invisible direction marks around them, so that the columns keep their order.

**3. Draw the number in public,** and turn it into [the committee](example/draw.txt).

    tmp/lot draw example/volunteers.csv example/quotas.csv --seats 5 --number 17

To save [a plain list of the members](example/committee.txt) for the announcement, add `--names`. The list has one name on each line, in the order of the volunteers file. Any warnings and "Columns without quotas" go to standard error, so you still see them, and they stay out of the file.

    tmp/lot draw example/volunteers.csv example/quotas.csv --seats 5 --number 17 --names > tmp/committee.txt

**4. Any member can check the result,** by repeating step 3, or by giving `verify` that list, unedited. Without `--number`, this finds the number of any valid committee, and ends by saying that it doesn't show that the committee was drawn. It takes no hashes, so use the files that were published in step 2, or compare the printed hashes yourself.

    tmp/lot verify example/volunteers.csv example/quotas.csv --seats 5 --committee tmp/committee.txt --number 17

The exit code is 1 if no committee meets the quotas, no seat is vacant, the number is too high or `verify` refuses the committee. It's 2 for a mistake in a file or an option, such as giving an option a value twice, 3 if the output couldn't be written, and above 100 if it crashes or runs out of memory.

## Filling vacant seats
If members decline or resign, their seats are drawn again, and the others keep theirs. **Leave the volunteers file, the quotas file and `--seats` unchanged,** or the earlier numbers will give other committees.

**1. Keep [a record](example/record.csv).** It's a third CSV file, with the columns `event` and `value`. Any others, such as a date, are ignored. Every seat starts vacant, and the rows apply in order. `lot` never writes it.

    event,value
    drawn,17
    withdrew,Nadia Lotfy
    withdrew,Omar Shawky

- `drawn` has a number that was drawn in public, and filled all the vacant seats. If it has commas, put it in quotes. In a spreadsheet, format the column as text, or a long number will be rounded.
- So that `drawn,12,345` is never read as 12, a `drawn` row is refused if the cell straight after its value is exactly three digits, Western or Arabic, whatever the separator or quotes. Quote the whole number, or move that column if it has digits of its own. That's all that the check looks for, so `drawn,12,34` and `drawn,12,345 May` can still be read as 12. Check the numbers in the report's history.
- `withdrew` names a volunteer who is out for good. Anyone may withdraw, even before the first draw.

**2. Publish the record and [the new chances](example/new_chances.txt),** before each number is drawn.

    tmp/lot chances example/volunteers.csv example/quotas.csv --seats 5 --record example/record.csv

A valid committee still fills every seat and meets every quota as a whole. It also has every sitting member, and nobody who withdrew. If there's none, the command refuses, and never relaxes a quota or unseats anyone. The warnings leave out sitting members and those who withdrew, whose chances are 100% and 0%.

**3. Draw the number in public.** The report lists those who are "Newly seated", and then the whole committee. With `--names`, the list is the whole committee, with sitting and new members alike.

    tmp/lot draw example/volunteers.csv example/quotas.csv --seats 5 --record example/record.csv --number 1

**4. Any member can check [the new names](example/new_committee.txt),** with the record that was published in step 2.

    tmp/lot verify example/volunteers.csv example/quotas.csv --seats 5 --record example/record.csv --committee example/new_committee.txt --number 1

**5. Add the row `drawn,1`,** and publish the record again. No seat is vacant now, so `chances`, `draw` and `verify --number` refuse. `verify` without `--number` repeats the whole record, and accepts only the sitting committee. It can't know which numbers were really drawn or who really withdrew, so check the history that it prints.

## When two names are one person
A file is refused if two of its names match. Matching ignores case, spaces, invisible characters, tatweel and letter shapes, and these everyday differences:
- أ, إ, آ and ٱ against ا
- ى and ی against ي
- ة against ه
- ک against ك
- the vowel marks U+064B to U+0652, and U+0670
- Arabic digits (٠ to ٩, and ۰ to ۹) against Western ones

**Someone who is listed under spellings that differ in any other way counts as two people.** Categories, headings, a record's events and names, and the names that `verify` is given are matched in the same way.

## How committees are numbered
The valid committees are put in order and numbered from 0. This is enough to check a draw with a program of your own.
1. Each attribute has a weight, which is the product over its categories of max + 1, or of min + 1 where the maximum is blank or isn't below the number of seats. The heaviest attribute comes first, and a tie goes to the one that the quotas file names first.
2. Volunteers with identical attributes form a group. The groups are sorted by their categories, attribute by attribute, with categories in the order of the quotas file. Members keep the order of the volunteers file. `chances` lists everyone in this order.
3. To compare two committees, find the first group in which they differ. The one with fewer members from that group comes first. If they have equally many, the one with the earliest member that the other lacks comes first.
4. With a record, the groups and the order are the same. Strike out each committee that lacks a sitting member or has someone who withdrew, and number the rest from 0.

## How large a draw can be
Counts are exact at any size. The time grows steeply with the number of categories, and much less with the number of volunteers. These are for `chances` on four cores, with a minimum and a maximum for most categories. `draw` takes about half as long again. Every command repeats the draws of a record, but after the first, a draw for a seat or two adds little.

| Volunteers | Seats | Regions, specialties, stages | Time | Memory |
|-:|-:|-|-:|-:|
| 400 | 15 | 5, 6, 3 | 1 s | 0.1 GB |
| 1,000 | 18 | 5, 8, 3 | 7 s | 0.4 GB |
| 600 | 15 | 27, 6, 3 | 17 s | 0.4 GB |
| 2,000 | 21 | 7, 8, 3 | 2.5 min | 5 GB |

A few more categories than that can exhaust any computer's memory. The command says so at the start if it expects a long count, and always within 10 seconds if it's still counting.

Where the published order is far slower to count in, the program counts in another, and the numbers stay the same. So hospitals within regions, a maximum that nobody can reach, and minimums that fill every seat usually take under a second. `draw`, and each `drawn` row of a record, then take 10 to 25 times as long as the count.

**What remains slow** is quotas on attributes that cut across each other:
- Two long lists of categories. 600 volunteers for 15 seats, with at most two from each of 27 regions and 12 specialties, take 2 minutes and 6 GB.
- Hundreds of hospitals, with other quotas and many seats. 3,000 volunteers for 40 seats, with at most one from each of 499 hospitals and quotas on sex and stage, take 2 minutes and 1.3 GB.
- A loose maximum that most categories could reach. With one seat for each of 27 regions, and at most 13 for each of 8 specialties, `draw` takes a second for 162 volunteers. With every specialty in every region, `chances` takes 3 s and `draw` up to 20 s.

## What's proved, checked and tested
The proofs start from the volunteers, quotas and options as the program read them. That it reads the right names, categories and numbers is only tested. A valid committee fills every seat, meets every quota, and has every sitting member and nobody who withdrew (`Pool.allows` in src/pool.stet). The proofs cover every run that finishes, and don't rule out a crash or running out of memory. They rely on the claims of Stet's own libraries, such as its big numbers.

**Proved**
- **The volunteers** (src/pool.stet, src/sheet.stet). Once an accepted file has been split into rows, each row is one volunteer, and no two volunteers' names match. Apart from the names, each column with a heading either has quotas or is put on the list of columns without them. Which spellings match or are blank, and printing that list, are only tested.
- **The draw** (src/selection.stet, src/lottery.stet). Each number below the total gives a valid committee with no volunteer on it twice, and any other number is refused. Each valid committee has exactly one number, which is below the total, and no two share one. The total is the number of valid committees. Neither it, a committee's number nor anyone's chance depends on the order in which the groups are counted (src/numbering.stet, src/reordering.stet).
- **The groups** (src/roster.stet). Each volunteer is in exactly one group, which has their own categories. Grouping the volunteers and reordering the quotas leave just the same committees valid.
- **The chances** (src/chances.stet, src/shares.stet). For each volunteer who isn't sitting and hasn't withdrawn, the program counts exactly the valid committees that they're on. Their chance is that count over the total, and those chances add up to exactly the number of vacant seats. Printing a count beside its name, as a fraction and a percentage, is only tested, and so is printing 100% or 0% for the others.
- **The warnings** (src/fates.stet, src/report.stet, src/main.stet). Apart from sitting members and those who withdrew, they name everyone who is on no valid committee, everyone who is on all of them, and nobody else. The reports of `chances` and `draw` have them straight after the heading.
- **The plain list** (src/report.stet, src/main.stet). A number gives the same committee with `--names` as without it. The list has each member's name and a line feed, and nothing else. It's only given once any warnings have been written to standard error. `verify` accepts those members with that number, but reading them back from the saved list is only tested. So are the list's order, that its spelling is the report's, and the wording of refusals.
- **Verifying** (src/audit.stet, src/main.stet). Once the names have been looked up, `verify` accepts them just when they're a valid committee and any `--number` is that committee's. If no seat is vacant, it refuses any `--number`, and any committee but the sitting one.
- **The record** (src/record.stet, src/main.stet). Once its rows have been read as events, a member keeps their seat until they withdraw, and nobody who withdrew is seated afterwards. A `drawn` row that's accepted leaves just those sitting whom `draw` gives for that number and the events above it. Reading each row's event and its name or number, and which rows are refused, such as for a number that may be cut at a comma, are only tested.
- **Impossible quotas** (src/obstacle.stet, src/main.stet). The commands only say "no committee meets the quotas" when there's no valid committee, and only go on to a report when there is one. With a record, they say so even if unseating a member would let the quotas be met.

**Also checked as it runs,** which stops without a report if the check fails. The proofs above don't rely on these.
- In `chances` and `draw`, the chances of those who can be drawn add up to exactly the number of vacant seats.
- In `draw`, the members meet the quotas, counted afresh from the volunteers as they were read, and include everyone who is sitting and nobody who withdrew.

**Only tested**
- That each filled line is one row, and that a cell that spans lines is refused.
- The rest of reading the files, such as that a correct one is accepted, and reading the options and the names that `verify` is given, and passing those on to the proved code.
- That the numbers follow the order above, with a record or without, and stay the same from one version to the next.
- That volunteers with identical attributes share one group.
- Which cause is given for impossible quotas, that one within a single attribute is found without a count, and which faults are given for an invalid committee.
- The text of the full reports apart from the warnings, including the marks around Arabic cells, writing them out and the exit codes.
- That a quick order is chosen for the count, and that the notice of a long count comes in time and only once.

All three commands are compared with a model that tries every subset of small random societies (src/society.tests). Those have up to four attributes, quota rows and volunteer columns in any order, and each cause of having no valid committee. Random records are compared with a model that strikes committees off that list (src/term.tests). test/large.sh runs the built program on 1,202 volunteers, and replaces ten members. test/awkward.sh and test/rewritten.sh hold draws that are slow in the published order to 10 seconds, and test/notice.sh times the notice. Memory is only measured by hand.
