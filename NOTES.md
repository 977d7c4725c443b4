# Notes

## Rules that must always hold
1. A drawn committee fills every seat and meets every quota.
2. At every draw, each valid committee has exactly one number, and each number in the published range gives a valid committee.
3. My published chance is exactly the share of valid committees that I'm on.
4. The chances add up to exactly the number of seats.
5. If the quotas shut me out or guarantee me a seat, I'm named before any committee is, unless I'm already sitting or have withdrawn.
6. Anyone with the same files, seats and number gets the same committee.
7. If a volunteers file is accepted, each line below its header that has a filled cell is exactly one volunteer.
8. No two volunteers of an accepted file have names that match.
9. Every column of the volunteers file that has a heading, apart from the names, either has its quotas applied or is named in the report as having none.
10. A member keeps their seat until they withdraw, and nobody who withdrew is ever seated afterwards.
11. Each `drawn` row of a record seats just those whom `draw` would seat, given that number and the rows above it.
12. A number gives the same committee with `--names` as without it.
13. `verify` accepts the list that `draw --names` printed, unedited, given the same files, seats and number.
14. Nobody waits over 10 seconds for a count without being told.
15. For files that are accepted, a new version keeps every count and chance, and the committee that each number gives, so that past draws still verify.

## Other rules
- Committees are equally likely, so volunteers' chances may differ. The program doesn't even them out.
- The seats are given on the command line, and a committee has exactly that many members.
- A volunteer has one category for each attribute. For someone with two specialties, use a yes-or-no column for each.
- Columns that have no quotas are ignored, and don't split a group. Every full report names them straight after "Valid committees", in the volunteers file's order and spelling. Blank headings are left out, and so is the whole line if it would name nothing.
- A blank category, or one that the quotas file doesn't list, is refused, since a misspelling would escape its maximum. A quota that has no volunteers is accepted.
- Two volunteers can't have the same name. Namesakes need something added, such as a membership number.
- README.md says when names, categories and headings match. So عبد الله and عبدالله are one name. A hamza is only ignored on an alef, so ئ and ي differ, as do ؤ and و. A name or a category that has nothing but ignored characters is blank.
- Names are printed as the volunteers file has them, and categories as the quotas file does.
- In every table, headings included, a cell that has a character in U+0600–U+08FF, U+FB50–U+FDFF or U+FE70–U+FEFC has U+200E straight before and after it, so that the columns keep their order. The padding is outside the marks. Nothing else gets marks, not even the list from `--names`, and a name that's copied from a table still matches.
- Cells may be separated by commas, semicolons, tabs or bars. Blank rows are skipped. Only the first mistake in a file is reported.
- A CSV file is refused if any cell spans lines, even in a blank row or an ignored column. The message gives the line on which that row begins. A cell spans lines if it has an LF or a CR, or if its quote is still open when another line begins. Unicode's other breaks, such as U+2028, count as spaces.
- Any other stray quote is refused as invalid CSV, on its own line. So is a lone CR outside quotes.
- Quotas and the drawn number may be in Western or Arabic digits. The drawn number may have commas, spaces and leading zeros.
- An option that takes a value is refused if it's given twice, even with the same value. `--names` may be repeated.
- A number that's too high is refused, and never wrapped around, which would favor the low numbers.
- The chance in lowest terms is exact. The percentage is rounded to two places, but is 0% or 100% only when that's exact.
- If no committee meets the quotas, every command prints no report, and gives the first cause that it finds. That comes at once, unless the cause is a conflict between attributes, which takes a count. A record's draws are repeated first.
- With a record, a category that has too few volunteers left for its minimum is given before any other cause. Sitting members count among those who are left.
- `verify` doesn't repeat the warnings, and takes no hashes. Without `--number` it exits with 0 for any valid committee, and ends by saying that this doesn't show that the committee was drawn. If a record leaves no seat vacant, it accepts only the sitting committee, and doesn't say that.
- A record's rows are checked as they're applied, so a mistake is only reported once the draws above it have been repeated. A `drawn` row at which no committee is valid is a mistake in the record, and exits with 2.
- Reports with a record list its rows after the warnings, or after the heading in `verify`. A draw there names only those whom it newly seated.
- `draw --names` first writes the report's "Columns without quotas" line and its warnings to standard error, leaving out any that would name nothing. If they can't be written, it prints no names and exits with 3.
- The notice of a long count goes to standard error, at most once, however many draws a record has. It comes before a count that looks long, or else 9 seconds after the command began. A command that's waiting for a file, such as a pipe, only gives it once the counting goes on.
- The numbering follows the order of the rows in the volunteers and quotas files, so reordering them changes which committee a number gives, though not anyone's chance.
