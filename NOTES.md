# Notes

## Rules that must always hold
1. At every draw, each number in the published range gives a committee that fills every seat and meets every quota, and each valid committee has exactly one number.
2. My published chance is exactly the share of valid committees that I'm on, and the chances add up to exactly the number of seats.
3. If the quotas shut me out or guarantee me a seat, I'm named before any committee is, unless I'm already sitting or have withdrawn.
4. Anyone with the same files, seats and number gets the same committee, with `--names` or without it. For files that are accepted, a new version keeps that committee, and every count and chance, so that past draws still verify.
5. If a volunteers file is accepted, each line below its header that has a filled cell is exactly one volunteer, and no two of them have names that match.
6. Every column of the volunteers file that has a heading, apart from the names, either has its quotas applied or is named in the report as having none.
7. A member keeps their seat until they withdraw, and nobody who withdrew is ever seated afterwards.
8. Each `drawn` row of a record seats just those whom `draw` would seat, given that number and the rows above it.
9. `verify` accepts the list that `draw --names` printed, unedited, given the same files, seats and number.
10. Nobody waits over 10 seconds for a count without being told.

## Other rules

### Files and options
- Cells may be separated by commas, semicolons, tabs or bars. Blank rows are skipped.
- Only the first mistake that's found in a file is reported. A record's rows are judged in turn, so a wrong event, name or number is only reported once the draws above it have been repeated.
- A cell spans lines if it has an LF or a CR, or if its quote is still open when another line begins. That's refused even in a blank row or an ignored column, with the line on which the row begins. Any other stray quote, or a lone CR outside quotes, is refused as invalid CSV, on its own line. Unicode's other breaks, such as U+2028, count as spaces.
- A volunteer has one category for each attribute. For someone with two specialties, use a yes-or-no column for each.
- A blank name or category is refused, and so is one that has nothing but the characters that matching ignores. A quota that has no volunteers is accepted.
- Quotas and the drawn number may be in Western or Arabic digits. The drawn number may have commas, spaces and leading zeros.
- An option that takes a value is refused if it's given twice, even with the same value. `--names` may be repeated.

### Reports
- Columns that have no quotas don't split a group. Every full report names them straight after "Valid committees", in the volunteers file's order and spelling. Blank headings are left out, and so is the whole line if it would name nothing.
- Names are printed as the volunteers file has them, and categories as the quotas file does.
- The chance in lowest terms is exact. The percentage is rounded to two places, but is 0% or 100% only when that's exact.
- In every table, headings included, a cell that has a character in U+0600–U+08FF, U+FB50–U+FDFF or U+FE70–U+FEFC has U+200E straight before and after it, so that the columns keep their order. The padding is outside the marks. Nothing else gets marks, not even the list from `--names`, and a name that's copied from a table still matches.
- Reports with a record list its rows after the warnings, and a draw there names only those whom it newly seated. `verify` doesn't repeat the warnings, so it lists the rows after its heading.
- When `verify` accepts the sitting committee of a record that leaves no seat vacant, it leaves out its closing line about having no `--number`.
- `draw --names` first writes the report's "Columns without quotas" line and its warnings to standard error, leaving out any that would name nothing. If they can't be written, it prints no names and exits with 3.

### Impossible quotas and long counts
- If no committee meets the quotas, every command prints no report, and gives the first cause that it finds. That comes as soon as any record's draws have been repeated, unless it's a conflict between attributes, which takes a count.
- The usual order of causes is too few volunteers for the seats, then each attribute's quotas in turn, and then a conflict. Only for the draw that follows a record does a short category come first, which is one that has too few volunteers left for its minimum. Sitting members count among those who are left.
- A `drawn` row at which no committee is valid gives its causes in the usual order. It's a mistake in the record, and exits with 2.
- The notice of a long count goes to standard error, at most once, however many draws a record has. It comes before a count that looks long, or else 9 seconds after the command began. A command that's waiting for a file, such as a pipe, only gives it once the counting goes on.
