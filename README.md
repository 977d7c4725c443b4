# Committee by lot with quotas
`lot` is for a society that fills a committee by lot, but wants balance across such things as regions, specialties and career stages. It counts every committee that meets the quotas, publishes each volunteer's exact chance, and turns a number that was drawn in public into one committee. It has no randomness of its own, so any member can repeat the draw.

Every valid committee is equally likely. Volunteers' chances may differ, and the program doesn't even them out.

## Holding a draw
Build the program with `stet build -o tmp/lot`. This example fills five seats from ten volunteers.

**1. Write two CSV files,** in UTF-8. Names and categories may be in Arabic. [The volunteers](example/volunteers.csv) have a `name` column, and a column for each attribute. [The quotas](example/quotas.csv) give the fewest and the most seats for every category, and a blank sets no limit.

    $ head -n 2 example/volunteers.csv
    name,region,specialty,stage
    Mona Adel,Cairo,medicine,early
    $ head -n 2 example/quotas.csv
    attribute,category,min,max
    region,Cairo,1,2

**2. Publish both files and the chances,** before any number is drawn. A later change to either file will show in its hash.

    $ tmp/lot chances example/volunteers.csv example/quotas.csv --seats 5
    Volunteers SHA-256: 24483de6f5332658e031e2df0218d35ca7cfbdc454f5fe0dede47fe7250ed015
    Quotas SHA-256:     309d2d7c92e677720b6c0cb8c8fa7fa3c2f623ce287326766c9779c6a32a779b
    Volunteers: 10, in 8 groups
    Seats: 5
    Valid committees: 25

    WARNING: 1 volunteer is shut out by the quotas:
      Tarek Nabil
    WARNING: 1 volunteer is guaranteed a seat:
      Laila Soliman

    group  name           region       specialty   stage   chance  exactly
        1  Mona Adel      Cairo        medicine    early   52.00%  13/25
        1  Karim Fahmy    Cairo        medicine    early   52.00%  13/25
        2  Hoda Mansour   Cairo        surgery     senior  32.00%  8/25
        3  Tarek Nabil    Cairo        psychiatry  early       0%  0
        4  Youssef Hanna  Delta        medicine    senior  40.00%  2/5
        4  Nadia Lotfy    Delta        medicine    senior  40.00%  2/5
        5  Salma Ezzat    Delta        surgery     early   60.00%  3/5
        6  Mariam Girgis  Upper Egypt  medicine    early   72.00%  18/25
        7  Omar Shawky    Upper Egypt  surgery     senior  52.00%  13/25
        8  Laila Soliman  Sinai        psychiatry  senior    100%  1
    The chances add up to exactly 5, the number of seats.

    To draw, pick a number from 0 to 24 in public.
    Roll a ten-sided die 2 times, for its digits from left to right.
    As soon as the number is bound to be too high, start again from the first digit.

**3. Draw the number in public,** and turn it into a committee. A number that's too high is refused, since wrapping it around would favor the low ones. `draw` prints [a full report](example/draw.txt), or with `--names` a plain list, in the order of the volunteers file. The warnings then go to standard error.

    $ tmp/lot draw example/volunteers.csv example/quotas.csv --seats 5 --number 17 --names > tmp/committee.txt
    WARNING: 1 volunteer is shut out by the quotas:
      Tarek Nabil
    WARNING: 1 volunteer is guaranteed a seat:
      Laila Soliman
    $ cat tmp/committee.txt
    Karim Fahmy
    Salma Ezzat
    Nadia Lotfy
    Omar Shawky
    Laila Soliman

**4. Any member can check the result,** by giving `verify` the published files, that list and the number. It refuses any other committee.

    $ tmp/lot verify example/volunteers.csv example/quotas.csv --seats 5 --committee tmp/committee.txt --number 17
    ...
    Committee number 17:
    ...

## Filling vacant seats
If members decline or resign, their seats are drawn again, and the others keep theirs. **Leave the two files and `--seats` unchanged,** or the earlier numbers will give other committees.

**1. Keep a record,** which is a third CSV file that `lot` never writes. Every seat starts vacant, and the rows apply in order. `drawn` has a number that filled all the vacant seats. `withdrew` names a volunteer who is out for good, and anyone may withdraw, even before the first draw. Other columns, such as a date, are ignored.

    $ cat example/record.csv
    event,value
    drawn,17
    withdrew,Nadia Lotfy
    withdrew,Omar Shawky

**2. Publish the record, and repeat steps 2 to 4 above with it.** That gives [new chances](example/new_chances.txt), and then the whole committee, with sitting and new members alike. The full report also lists those who are "Newly seated". Sitting members have a chance of 100%, and those who withdrew 0%, but the warnings leave them out.

    $ tmp/lot draw example/volunteers.csv example/quotas.csv --seats 5 --record example/record.csv --number 1 --names
    ...
    Karim Fahmy
    Hoda Mansour
    Salma Ezzat
    Mariam Girgis
    Laila Soliman

A valid committee still fills every seat and meets every quota. It also has every sitting member, and nobody who withdrew. If there's none, the command refuses, and never relaxes a quota or unseats anyone.

**3. Add the row `drawn,1`,** and publish the record again. No seat is vacant now, so `chances`, `draw` and `verify --number` refuse. `verify` without `--number` repeats the whole record, and accepts only the sitting committee.

## What's proved
The proofs start from the volunteers, quotas, events and options as the program read them. They rely on the claims of Stet's own libraries, and don't rule out a crash or running out of memory. `Pool.allows` in src/pool.stet defines a valid committee.

- **The volunteers** (src/pool.stet, src/sheet.stet). Once an accepted file has been split into rows, each row is one volunteer, and no two names match. Every other column with a heading either has quotas or is put on the list of columns without them.
- **The groups** (src/roster.stet). Each volunteer is in exactly one group, which has their own categories. Grouping leaves just the same committees valid.
- **The draw** (src/selection.stet, src/lottery.stet). The total is the number of valid committees. Each number below it gives a valid committee with nobody on it twice, and any other number is refused. Each valid committee has exactly one number, and no two share one. No total, number or chance depends on the order in which the groups are counted.
- **The chances** (src/chances.stet, src/shares.stet). For each volunteer who isn't sitting and hasn't withdrawn, the program counts exactly the valid committees that they're on. Their chance is that count over the total, and those chances add up to exactly the number of vacant seats.
- **The warnings** (src/warnings.stet, src/main.stet). Of those same volunteers, they name everyone who is on no valid committee, everyone who is on all of them, and nobody else. The reports of `chances` and `draw` have them straight after the heading.
- **The plain list** (src/names.stet, src/main.stet). A number gives the same committee with `--names` as without it, and `verify` accepts those members with that number. The list has each member's name and a line feed, and nothing else. It's only given once any warnings have been written.
- **Verifying** (src/audit.stet, src/main.stet). Once the names have been looked up, `verify` accepts them just when they're a valid committee and any `--number` is that committee's. If no seat is vacant, it refuses any `--number`, and any committee but the sitting one.
- **The record** (src/record.stet, src/main.stet). A member keeps their seat until they withdraw, and nobody who withdrew is seated afterwards. A `drawn` row that's accepted leaves just those sitting whom `draw` gives for that number and the events above it.
- **Impossible quotas** (src/obstacle.stet, src/selection.stet, src/main.stet). The commands only refuse the quotas as impossible when there's no valid committee, and only go on to a report when there is one.

As a second look, the program also checks the sum of the chances as it runs, and `draw` checks its committee afresh. If either check fails, it stops without a report.

## What's only tested
- **Reading.** Tests check how the files, the options and the list for `verify` are read and passed to the proved code. That includes splitting a file into rows, which spellings match or are blank, and which rows are refused.
- **Order.** Tests check that identical volunteers share a group, that the numbers follow the order below and stay the same between versions, and that the plain list has the file's order and the report's spelling.
- **Printing.** Tests check the reports apart from the warnings, such as each chance beside its name, the columns without quotas and the tables with Arabic in them.
- **Refusals.** Tests check their wording and exit codes, which cause or faults they give, and that a cause within one attribute is found without a count.
- **Speed.** The scripts in test/ run large and awkward draws, and time the notice of a long count. Memory is only measured by hand.

All three commands are also compared with models that try every subset of small random societies, with a record and without (src/end_to_end.tests).

## What to check yourself
- Check that `chances` lists each volunteer once, and that no attribute is among its "Columns without quotas", which are ignored.
- `verify` takes no hashes, so compare the ones that it prints with those that were published. Without `--number`, it accepts any valid committee and finds its number. It then says that this doesn't show that the committee was drawn.
- Check the history in a report, since the program can't know which numbers were really drawn or who really withdrew. In a spreadsheet, format the record's values as text, or a long number will be rounded.
- Put a record's number in quotes if it has commas. So that `drawn,12,345` is never read as 12, a `drawn` row is refused if the cell after its value is exactly three digits, Western or Arabic, whatever the separator or quotes. But `drawn,12,34` and `drawn,12,345 May` can still be read as 12.

## Mistakes and exit codes
A file is refused if a cell spans lines, so don't type `"` for "same as above". A category that the quotas don't list is refused too, since a misspelling would escape its maximum.

The exit code is 1 if no committee meets the quotas, no seat is vacant, the number is too high or `verify` refuses the committee. It's 2 for a mistake in a file or an option, 3 if the output couldn't be written, and above 100 if the program crashes or runs out of memory.

## When two names are one person
A file is refused if two of its names match, so namesakes need something added, such as a membership number. Matching ignores case, spaces, invisible characters, tatweel and letter shapes, and these everyday differences:
- أ, إ, آ and ٱ against ا
- ى and ی against ي
- ة against ه
- ک against ك
- the vowel marks U+064B to U+0652, and U+0670
- Arabic digits (٠ to ٩, and ۰ to ۹) against Western ones

So عبد الله and عبدالله are one name, but ئ and ي differ, as do ؤ and و. **Someone who is listed under spellings that differ in any other way counts as two people.** Categories, headings, a record's events and names, and the names that `verify` is given are matched in the same way.

## How committees are numbered
The valid committees are put in order and numbered from 0. This is enough to check a draw with a program of your own.
1. Each attribute has a weight, which is the product over its categories of max + 1, or of min + 1 where the maximum is blank or isn't below the number of seats. The heaviest attribute comes first, and a tie goes to the one that the quotas file names first.
2. Volunteers with identical attributes form a group. The groups are sorted by their categories, attribute by attribute, with categories in the order of the quotas file. Members keep the order of the volunteers file. `chances` lists everyone in this order.
3. To compare two committees, find the first group in which they differ. The one with fewer members from that group comes first. If they have equally many, the one with the earliest member that the other lacks comes first.
4. With a record, the groups and the order are the same. Strike out each committee that lacks a sitting member or has someone who withdrew, and number the rest from 0.

Reordering the rows of the volunteers or the quotas changes which committee a number gives, though not anyone's chance.

## How large a draw can be
Counts are exact at any size. The time grows steeply with the number of categories, and much less with the number of volunteers. These are for `chances` on four cores, with a minimum and a maximum for most categories. `draw` takes about half as long again. Every command repeats the draws of a record, but after the first, a draw for a seat or two adds little.

| Volunteers | Seats | Regions, specialties, stages | Time | Memory |
|-:|-:|-|-:|-:|
| 400 | 15 | 5, 6, 3 | 1 s | 0.1 GB |
| 1,000 | 18 | 5, 8, 3 | 7 s | 0.4 GB |
| 600 | 15 | 27, 6, 3 | 17 s | 0.4 GB |
| 2,000 | 21 | 7, 8, 3 | 2.5 min | 5 GB |

A few more categories than that can exhaust any computer's memory. The command says so at the start if it expects a long count, and always within 10 seconds if it's still counting.

Where the published order is far slower to count in, the program counts in another, and the numbers stay the same. So hospitals within regions, a maximum that nobody can reach, and minimums that fill every seat usually take under a second. `draw`, and each `drawn` row of a record, then take 10 to 25 times as long as the count.

**Quotas on attributes that cut across each other remain slow.**
- 600 volunteers for 15 seats, with at most two from each of 27 regions and 12 specialties, take 2 minutes and 6 GB.
- 3,000 volunteers for 40 seats, with at most one from each of 499 hospitals and quotas on sex and stage, take 2 minutes and 1.3 GB.
- A loose maximum is slow if most categories could reach it. With one seat for each of 27 regions, and at most 13 for each of 8 specialties, `draw` takes a second or two for 162 volunteers. With 216, so that every specialty is in every region, `chances` has taken 5 to 7 s, and `draw` about 40 to 70 s and 0.8 GB, for number 1234567890123456789012345.
