# Reviews

## 2027-01-08, at 3fca9d3
I looked where the review below didn't, and found one more bug about time. I found no wrong count, chance or committee. The code hasn't changed since that review, so its bug and its questions are still open.

### Bug: with at most one member from each of a few hundred hospitals, a count takes minutes, and gives no notice
There are 3,000 volunteers from 499 hospitals, for 40 seats. Each sex has at least 16 seats, and each of three stages has 10 to 16.

    awk 'BEGIN { print "name,hospital,sex,stage"; for (i = 0; i < 3000; i++) print "P" i ",h" i % 499 ",x" i % 2 ",s" i % 3 }' > v.csv
    { echo attribute,category,min,max; seq -f hospital,h%g,0,1 0 498; seq -f sex,x%g,16, 0 1; seq -f stage,s%g,10,16 0 2; } > q.csv
    tmp/main chances v.csv q.csv --seats 40

**The right answer** is the report within seconds, or at least the notice of a long count. A plain count that I wrote in C for just these quotas gives the same total and the same 3,000 exact chances in 4.3 s, on one core. README.md calls the notice a guess, but this wait is as long as the longest in its table.

**The program** printed nothing on either stream for 142 s, on four cores and with 1.3 GB, and then gave the right report. `draw --number 7 --names` was silent for 192 s. That's the step that's done in public, where it would look as if the program had hung.

It isn't just this input. I stopped two random societies of 5,000 at 70 s, with no notice. They had 300 and 600 hospitals of `0,1`, and two short attributes. One of 1,000 volunteers and 25 seats, with 150 hospitals of `0,2`, took 48 s with none. The cases of the bug below differ, since they all get the notice.

### For the owner to decide
1. **Should the tables keep their columns in order beside Arabic?** By Unicode's rules for right-to-left text, the numbers after an Arabic category run from right to left, while the English headings don't. So the quota `region,القاهرة,1,3` with two seats is shown from the left as `region`, 3, 2, 1 and then the category, under `attribute category min seats max`. The minimum and the maximum seem to be swapped. In `chances`, an Arabic name likewise moves to the far end of its row. I saw this by passing the reports through FriBidi, and a viewer that ignores those rules won't show it. The bytes are in the right order, and one of the given cases has just this layout, so I don't count it as a bug.
2. **Should `verify` read the list before it counts?** With 2,000 volunteers, 21 seats and 7, 8 and 3 categories, a mistyped `--committee` path is only reported after 55 s and 4 GB. With the files above, a misspelled name is reported after 37 s. Only the first is named, so each further one costs another count.
3. **Should عبد الله match the same name with an alef before the ligature U+FDF2?** Text that's copied from a PDF can have it that way. The two are accepted as two volunteers, though README.md says that letter shapes are ignored. Unicode does count an alef as part of the ligature, so this belongs with question 3 below.

### What I tried
- **The published order, where no model can list the committees.** A separate counting model, written from README.md, agreed on 1,080 draws with records: the total, the members, and the number that `verify` finds. They had up to 1,500 volunteers or up to 70 attributes with tied weights, and 141 had totals above 2^127. I took the first number, the last and a random one, and the total itself was always refused.
- **Over 200,000 Unicode characters in names.** `--names` spelled each as the report's table does, and `verify` accepted each list.
- **Options:** empty and missing values, a number split in two, other ways to write `--seats`, and files given in the wrong places. None gave a wrong answer. The printed hash is `sha256sum`'s, even with a byte-order mark and CR LF.
- **Files:** one replaced during a count, the example's volunteers cut at every byte, a record and a list pasted twice, a repeated `drawn` row, and files of just names that have separators in them.
- **Size:** `draw` and `verify` on 30,000 groups and on one group of 200,000 (under 2 s each), replacing 1, 8 and 14 of 15 members, assemblies of 30 to 1,000 seats, and a random search for slow counts that get no notice. Of the 12 assemblies, I stopped 7 at 45 s or 8 GB, and each of those had given the notice.

## 2027-01-07, at 0ddb48b
I found one bug, which is about time and memory. I found no wrong count, chance, warning or committee.

### Bug: some small draws take a minute or many gigabytes, where the same quotas written another way take under 0.1 s
The first case is one seat for each of the 27 governorates, with no specialty in the majority:

    awk 'BEGIN { print "name,region,specialty"; for (i = 0; i < 108; i++) print "P" i ",r" i % 27 ",s" i % 8 }' > v.csv
    { echo attribute,category,min,max; seq -f region,r%g,1,1 0 26; seq -f specialty,s%g,0,13 0 7; } > q.csv
    timeout 5 tmp/main chances v.csv q.csv --seats 27

**It takes about 1 GB more each second, so keep the timeout.** In every case below, volunteer i is in category i mod the number of categories, and the quota rows are in numerical order. Each change leaves just the same committees valid, so the right answer is the one that it gives.

| Input | What `chances` did | The change that takes under 0.1 s | Valid committees |
|-|-|-|-:|
| 108 volunteers and 27 seats. 27 regions of `1,1`, and 8 specialties of `0,13` | No answer. I stopped it at 12 GB, after 11 s | Regions of `1,2`, since the minimums fill every seat | 18,014,398,241,046,528 |
| 243 volunteers and 15 seats. 81 hospitals of `0,1`, and 27 regions of `0,2`, so each region has three hospitals | No answer. I stopped it at 16 GB, after 25 s | The same hospital rows, listed region by region | 100,657,782,712,422,729,927,450 |
| 54 volunteers and 15 seats. 27 regions of `0,1`, and 8 specialties of `0,10` | The right answer, after 61 s and 8 GB | A blank in place of the 10, which no specialty has the volunteers to reach | 569,634,324,480 |

Each prints the notice of a long count. But neither that nor README.md says that loosening a maximum by one, or sorting the rows, can make the difference. A secretary would give up a quota that the society could have kept. Past draws have to stay verifiable after any fix.

### For the owner to decide
README.md or NOTES.md names or allows the first four. I tried each, and each could hurt a user.
1. **Should a record's number with an unquoted comma be caught?** Under the header `event,value,date`, the row `drawn,12,345` with its date left off is read as number 12, and seats that committee with exit code 0. Only the history shows it. README.md says to use quotes, but reports print numbers with commas, so they'll be copied that way.
2. **Should a column that has cells but no heading be named?** It's ignored, and isn't among the "Columns without quotas".
3. **Should punctuation and other look-alikes make two people?** `Dr. Mona` and `Dr Mona`, `El-Sayed` and `El Sayed`, `Sa'd` and `Sa’d`, and هبة and ھبة (with U+06BE) are each accepted as two volunteers, so someone who is entered both ways gets two chances.
4. **Should a file that may be cut short get a warning?** A quotas file whose last row is cut from `region,Delta,1,2` to `region,Delta,1,` loses that maximum. `chances` doesn't print the quotas, so its report doesn't say so before the number is drawn.
5. **Should a repeated option be refused?** The last one wins, so `verify --number 8 --number 7` accepts committee 7.

### What I tried
- **A separate model,** written from README.md, on 2,500 random societies with records. It agreed on 3,383 draws: the total, each exact chance, who is in the warnings, the committee with `--names` and without, and `verify` on the saved list with the right number and a wrong one. It also agreed on 2,049 refusals. The files had every separator, quoted and Arabic names, CR LF and byte-order marks. Two contrived files with the header `name|notes, etc; x` were refused for having no `name` column, which I don't count as a bug.
- **Odd input:** a file pasted twice, UTF-16, lone CRs, stray quotes, Arabic ligatures and joiners, huge and malformed numbers, quotas on the names, and empty records and lists.
- **Files and streams:** a link, a folder, a slow pipe, `draw --names` piped into `verify`, and full or closed output and error streams. A list saved with `2>&1`, as in NOTES.md's open question, is refused by `verify` at the line of the warning.
- **Size:** 200,000 volunteers in 50,739 groups (9 s), a draw of 1,000 seats from 100,000 (9 s), 10,000 categories (12 s), and about 40 other shapes. Each that took over 15 s gave the notice first.
