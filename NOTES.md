# Notes

## Rules that must always hold
1. An approval counts only for the revision that the customer reviewed.
2. A manufacturing step is released only when every document that it needs is approved.
3. A revision with unanswered comments is never bundled.
4. Every day between first submission and approval is charged to exactly one side.
5. An issued cover sheet never changes, and its number is never used again.
6. The customer is never sent the same revision twice.
7. A run that is cut short issues a whole bundle or none.
8. A review is never called overdue before the period on its cover sheet has run out, counted from the day that it was sent. The exception is a revision that was sent before the ledger kept that period, which has the list's.
9. The report shows every recorded comment that is open and unanswered.
10. A revision is never bundled on the strength of a spreadsheet's error, as README.md defines one. No cover sheet is issued with one for a listed document's number, title or revision, or in a cell from project.csv.
11. A step is `conditional` only when each of its documents is approved, or has a go-ahead in force that this step accepts.
12. A go-ahead is only for the revision that got the verdict. It's never in force once a later revision has been rejected, or while an open comment of its document is unanswered.
13. A conditional verdict never makes a step `released`, closes a comment or leaves a day uncharged.
14. A date that's accepted in dispatches.csv never changes what's approved, which steps may start, or what goes into a bundle.
15. Correcting an earlier verdict never puts a go-ahead in force, and changes no day's charge, comment or issued cover sheet.

## Other rules
- Days are calendar days. A day belongs to whoever holds the document when it ends. So the day of sending is the customer's, the day of return is the supplier's, and today isn't charged yet. A bundle counts as sent on its date in dispatches.csv, or else on the day of its run. A revision that was withdrawn before that date counts as sent on the day of its withdrawal.
- The days that a bundle waited to go out are the supplier's, but nobody's for a document's first revision, or after an approval.
- A date in dispatches.csv can't be after the customer's return of any revision in that bundle, whether the review is recorded or only in a sheet. The mistake names the row of dispatches.csv.
- The days between an approval and the next submission are nobody's.
- Today is the machine's local date. It can't be before anything in the ledger or in a review sheet, and a run can't be dated in the future.
- A run may be dated in the past, since that's how a project's earlier history is entered. Its cover sheet gets that date.
- `approved` releases manufacturing, even with comments. They have to be answered before any later revision goes out.
- A new revision waits for the one that the customer has. To take that one back, enter the verdict `withdrawn` for it.
- A review that's under way has the longer of its cover sheet's period and the list's, for its due date and throughout its slack. A revision that waits behind it has the list's.
- Listing a new revision of an approved document blocks its steps at once, even those that accept a go-ahead. So does changing or removing the approved revision's file.
- A go-ahead goes by answers.csv as it is now. So removing an open comment's answer suspends it, even if that answer has gone out on a cover sheet.
- An overdue resubmission doesn't end a go-ahead. Its due date goes by the list's resubmit_days as it is now.
- Listing an earlier revision again doesn't bring back its approval, even if the later one was withdrawn.
- Revisions have no order of their own: any name that hasn't been sent is new.
- A revision is held if its file is missing, is empty, or is the same as an earlier revision's.
- A comment is open until the customer approves a revision that went out with its answer. Until then, every cover sheet for that document repeats both.
- A spreadsheet's error that's already on an issued cover sheet stays in the history as that revision's answer, so approving that revision closes the comment.
- A row with nothing but spreadsheets' errors is a mistake, and isn't passed over as an empty row is.
- A revision that went out named by a spreadsheet's error can't be listed, so its approval releases no step. A file that was issued with one for its number or revision has to be revised before it goes out again. A later cover sheet still names that revision beside each of its open comments.
- A comment may arrive late, on any revision that has a verdict. It holds the next revision, but doesn't undo an approval.
- Once a run has recorded a review sheet, removing the sheet changes nothing. A sheet that contradicts the record is a mistake.
- Comments that differ only in the kind of line break (LF, CRLF or CR) are the same comment, also for `--reread`.
- `--reread` forgets the verdict and the comments of the last revision sent, and takes them from the sheets that are there. It may drop a comment that has no answer. Each comment that it drops or rewords gets a warning, and then that run issues no bundle. A go-ahead follows the corrected record at once, so forgetting a rejection or dropping a comment can put it back in force.
- Earlier reviews are final, except that `--reread` takes back a go-ahead as README.md says. A row that still says `conditional` is then the one that's named as a mistake. A late comment can be added to that revision as to any other.
- Any mistake in any sheet stops the command before it changes anything, and all of the mistakes are listed. Those that take a look at the documents' files are listed once the rest are mended.
- No two columns of a sheet may have the same heading, even if they aren't read.
- reviews/ and answers.csv may be missing, and reviews/ may have subfolders. Hidden files and spreadsheets' lock files there are passed over, even if they're links.
- A workbook in reviews/ (.xlsx, .xlsm, .xls or .ods) is a mistake, unless a .csv of the same name lies in the same folder. Then it gets a warning, as any other file does that isn't .csv. Capitals don't matter in the endings, but do in the rest of the name.
- Warnings go to standard error, and leave the exit code at 0. A changed, missing or unreadable cover sheet in issued/ is a warning, and is never overwritten. The other files there aren't checked again.
- Document numbers, revisions and comment numbers are read as capitals. Leading zeros don't matter in a revision or a comment number that's all digits, since spreadsheets drop them.
- Names look alike if they differ only in invisible characters, in the kind of dash, or in the kind or number of spaces between words. Lookalikes are one step, one column or one revision, and a document's number that looks like another's is a mistake. A cell in which nothing shows is blank.
- A document is known by its number, so under another number it's a new document, and its comments don't follow it. But it's a mistake to replace the number of one that has been sent with the same digits and other leading zeros, or to list a file that was sent under a number that's off the list, and never under its listed number. To renumber it on purpose, keep the old number on the list, with no file, until the new one has gone out.
- A document's file is inside the project's folder, and isn't another document's, even through a link. A copy is allowed.
- A document that's taken off the list stays in the report's days, which go on being counted. Each of its open comments stays in the report too, after the listed documents', for as long as answers.csv doesn't answer it. They hold back nothing.
- Among documents with the same slack, the one that has waited longer is chased first, and then the one that blocks more steps. Those that block no step come last.
- The blank review sheet has semicolons, for a spreadsheet that's set to Norwegian.
