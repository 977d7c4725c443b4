# Reviews

## 2027-01-07, at 0ddb48b
I found one bug, which is about time and memory. I found no wrong count, chance, warning or committee.

### Bug: some small draws take a minute or many gigabytes, where the same quotas written another way take under 0.1 s
The first case is one seat for each of the 27 governorates, with no specialty in the majority:

    awk 'BEGIN { print "name,region,specialty"; for (i = 0; i < 108; i++) print "P" i ",r" i % 27 ",s" i % 8 }' > v.csv
    { echo attribute,category,min,max; seq -f region,r%g,1,1 0 26; seq -f specialty,s%g,0,13 0 7; } > q.csv
    timeout 5 tmp/main chances v.csv q.csv --seats 27

**It takes about 1 GB more each second, so keep the timeout.** In every case below, volunteer i is in category i mod the number of categories, and the quota rows are in numerical order. Each change leaves just the same committees valid, so the right answer is the one that it gives.

| Input | What `chances` did | The change that takes under 0.1 s | Valid committees |
|-|-|-|-:|
| 108 volunteers and 27 seats. 27 regions of `1,1`, and 8 specialties of `0,13` | No answer. I stopped it at 12 GB, after 11 s | Regions of `1,2`, since the minimums fill every seat | 18,014,398,241,046,528 |
| 243 volunteers and 15 seats. 81 hospitals of `0,1`, and 27 regions of `0,2`, so each region has three hospitals | No answer. I stopped it at 16 GB, after 25 s | The same hospital rows, listed region by region | 100,657,782,712,422,729,927,450 |
| 54 volunteers and 15 seats. 27 regions of `0,1`, and 8 specialties of `0,10` | The right answer, after 61 s and 8 GB | A blank in place of the 10, which no specialty has the volunteers to reach | 569,634,324,480 |

Each prints the notice of a long count. But neither that nor README.md says that loosening a maximum by one, or sorting the rows, can make the difference. A secretary would give up a quota that the society could have kept. Past draws have to stay verifiable after any fix.

### For the owner to decide
README.md or NOTES.md names or allows the first four. I tried each, and each could hurt a user.
1. **Should a record's number with an unquoted comma be caught?** Under the header `event,value,date`, the row `drawn,12,345` with its date left off is read as number 12, and seats that committee with exit code 0. Only the history shows it. README.md says to use quotes, but reports print numbers with commas, so they'll be copied that way.
2. **Should a column that has cells but no heading be named?** It's ignored, and isn't among the "Columns without quotas".
3. **Should punctuation and other look-alikes make two people?** `Dr. Mona` and `Dr Mona`, `El-Sayed` and `El Sayed`, `Sa'd` and `Sa’d`, and هبة and ھبة (with U+06BE) are each accepted as two volunteers, so someone who is entered both ways gets two chances.
4. **Should a file that may be cut short get a warning?** A quotas file whose last row is cut from `region,Delta,1,2` to `region,Delta,1,` loses that maximum. `chances` doesn't print the quotas, so its report doesn't say so before the number is drawn.
5. **Should a repeated option be refused?** The last one wins, so `verify --number 8 --number 7` accepts committee 7.

### What I tried
- **A separate model,** written from README.md, on 2,500 random societies with records. It agreed on 3,383 draws: the total, each exact chance, who is in the warnings, the committee with `--names` and without, and `verify` on the saved list with the right number and a wrong one. It also agreed on 2,049 refusals. The files had every separator, quoted and Arabic names, CR LF and byte-order marks. Two contrived files with the header `name|notes, etc; x` were refused for having no `name` column, which I don't count as a bug.
- **Odd input:** a file pasted twice, UTF-16, lone CRs, stray quotes, Arabic ligatures and joiners, huge and malformed numbers, quotas on the names, and empty records and lists.
- **Files and streams:** a link, a folder, a slow pipe, `draw --names` piped into `verify`, and full or closed output and error streams. A list saved with `2>&1`, as in NOTES.md's open question, is refused by `verify` at the line of the warning.
- **Size:** 200,000 volunteers in 50,739 groups (9 s), a draw of 1,000 seats from 100,000 (9 s), 10,000 categories (12 s), and about 40 other shapes. Each that took over 15 s gave the notice first.
