# Committee by lot with quotas
`lot` counts every committee that meets overlapping quotas, publishes each volunteer's exact chance, and turns a number that was drawn in public into one committee. It has no randomness of its own, so any member can repeat the draw.

Build it with `stet build -o tmp/lot`.

## Holding a draw
**1. Write two CSV files,** in UTF-8. Names and categories may be in Arabic.
- [The volunteers](example/volunteers.csv) have a `name` column, and a column for each attribute.
- [The quotas](example/quotas.csv) have the columns `attribute,category,min,max`. Every category of those attributes needs a row, and a blank sets no limit.

**2. Publish both files and the chances,** before any number is drawn.

    tmp/lot chances example/volunteers.csv example/quotas.csv --seats 5

[The report](example/chances.txt) gives the number of valid committees, names anyone who is shut out or guaranteed a seat, and says how to roll a number with a ten-sided die. It starts with each file's SHA-256, so that a later change to either one shows.

**3. Draw the number in public,** and turn it into [the committee](example/draw.txt).

    tmp/lot draw example/volunteers.csv example/quotas.csv --seats 5 --number 17

**4. Any member can check the result,** by repeating step 3, or from [the announced names](example/committee.txt). Without `--number`, this finds the number of any valid committee.

    tmp/lot verify example/volunteers.csv example/quotas.csv --seats 5 --committee example/committee.txt --number 17

The exit code is 1 if no committee meets the quotas, the number is too high or `verify` refuses the committee. It's 2 for a mistake in a file or an option, and 3 if the output couldn't be written.

## How committees are numbered
The valid committees are put in order and numbered from 0. This is enough to check a draw with a program of your own.
1. Each attribute has a weight, which is the product over its categories of max + 1, or of min + 1 where the maximum is blank or isn't below the number of seats. The heaviest attribute comes first, and a tie goes to the one that the quotas file names first.
2. Volunteers with identical attributes form a group. The groups are sorted by their categories, attribute by attribute, with categories in the order of the quotas file. Members keep the order of the volunteers file. `chances` lists everyone in this order.
3. To compare two committees, find the first group in which they differ. The one with fewer members from that group comes first. If they have equally many, the one with the earliest member that the other lacks comes first.

## How large a draw can be
Counts are exact at any size. The time grows steeply with the number of categories, and much less with the number of volunteers. These are for `chances` on four cores, with a minimum and a maximum for most categories. `draw` takes about half as long again.

| Volunteers | Seats | Regions, specialties, stages | Time | Memory |
|-:|-:|-|-:|-:|
| 400 | 15 | 5, 6, 3 | 1 s | 0.1 GB |
| 1,000 | 18 | 5, 8, 3 | 7 s | 0.4 GB |
| 600 | 15 | 27, 6, 3 | 17 s | 0.4 GB |
| 2,000 | 21 | 7, 8, 3 | 2.5 min | 5 GB |

A few more categories than that can exhaust any computer's memory. The command says so at the start if it expects a long count.

## What's proved, checked and tested
**Proved,** for any groups and quotas, of every count that finishes (src/rules.stet and src/lottery.stet):
- Each number below the total gives a committee that fills every seat and meets every quota, and any other number is refused.
- Each valid committee has exactly one number, which is below the total, and no two share one. So the total is the number of valid committees.
- Looking up a committee gives that number, and gives none for an invalid committee.

**Checked on every run,** which stops without a report if the check fails:
- The chances add up to exactly the number of seats.
- The drawn members meet the quotas, counted afresh from the volunteers as they were read.

**Only tested:** reading the files, forming the groups, each volunteer's chance, the warnings, the order above and the reports. The chances, the warnings and the order are compared with a model that tries every subset of small random societies.
