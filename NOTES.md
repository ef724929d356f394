# Notes

## Rules that must always hold
1. An approval or a go-ahead counts only for the revision that got the verdict.
2. A step is `released` only when every document that it needs is approved, and `conditional` only when each is approved or has a go-ahead in force that this step accepts.
3. A go-ahead is never in force once a later revision has been rejected, or while an open comment of its document is unanswered.
4. A conditional verdict never counts as an approval, or closes a comment.
5. A revision with unanswered comments is never bundled.
6. The report shows every recorded comment that is open and unanswered.
7. A revision is never bundled on the strength of a spreadsheet's error, as README.md defines one. No cover sheet is issued with one for a listed document's number, title or revision, or in a cell from project.csv.
8. The customer is never sent the same revision twice.
9. An issued cover sheet never changes, and its number is never used again.
10. A run that is cut short issues a whole bundle or none.
11. Every day between first submission and approval is charged to exactly one side.
12. A review is never called overdue before the period on its cover sheet has run out, counted from the day that it was sent. The exception is a revision that was sent before the ledger kept that period, which has the list's.
13. A date that's accepted in dispatches.csv never changes what's approved, which steps may start, or what goes into a bundle.
14. Correcting an earlier verdict never puts a go-ahead in force, and changes no day's charge or comment.

## Other rules
These are the ones that neither SPEC.md nor README.md gives.

### Days and chasing
- Days are calendar days. The day of sending is the customer's, the day of return is the supplier's, and today isn't charged yet.
- Today is the machine's local date, and can't be before anything in the ledger or in a review sheet. A run can't be dated in the future. It may be dated in the past, to enter a project's earlier history, and its cover sheet gets that date.
- A review that's under way has the longer of its cover sheet's period and the list's throughout its slack. A revision that waits behind it has the list's.
- An overdue resubmission doesn't end a go-ahead. Its due date goes by the list's resubmit_days as it is now.
- Among documents with the same slack, the one that has waited longer is chased first, and then the one that blocks more steps. Those that block no step come last.

### Documents and revisions
- Revisions have no order of their own: any name that hasn't been sent is new.
- To take a revision back from the customer, so that the next can go out, enter the verdict `withdrawn` for it.
- Listing a new revision of an approved document, or changing or removing its file, blocks even the steps that accept a go-ahead.
- A document's file is inside the project's folder, and isn't another document's, even through a link. A copy is allowed. An empty file holds its revision, as a missing one does.
- It's a mistake to replace the number of a document that has been sent with the same digits and other leading zeros, if the number is all digits.

### Comments and answers
- An approval stands even if it has comments. A comment may also arrive late, on any revision that has a verdict. Either kind holds the next revision.
- Every cover sheet for a document repeats each of its open comments with the answer.
- A go-ahead goes by answers.csv as it is now. So removing an open comment's answer suspends it, even if that answer has gone out on a cover sheet.
- A second answer to a comment is a mistake only while its document is on the list.
- The report gives the comments of documents that are off the list after the listed documents'.
- A spreadsheet's error that was issued as an answer still counts as that revision's answer, so approving that revision closes the comment.
- A revision that went out named by a spreadsheet's error can't be listed, so its approval releases no step. A later cover sheet still names it beside each of its open comments.

### Sheets and messages
- Any mistake in any sheet stops the command before it changes anything, and all of the mistakes are listed. Those that take a look at the documents' files are listed once the rest are mended.
- Warnings go to standard error, and leave the exit code at 0. A missing or unreadable cover sheet in issued/ gets one, as a changed one does, and is never overwritten.
- No two columns of a sheet may have the same heading, even if they aren't read.
- A cell in which nothing shows is blank. An empty row is passed over, but one with nothing but spreadsheets' errors is a mistake.
- Document numbers, revisions and comment numbers are read as capitals. Leading zeros don't matter in a revision or a comment number that's all digits, since spreadsheets drop them.
- Names look alike if they differ only in invisible characters, in the kind of dash, or in the kind or number of spaces between words. Lookalikes are one step, one column or one revision, and a document's number that looks like another's is a mistake.
- Comments that differ only in the kind of line break (LF, CRLF or CR) are the same comment, also for `--reread`.
- reviews/ and answers.csv may be missing, and reviews/ may have subfolders. Hidden files and spreadsheets' lock files there are passed over, even if they're links.
- A file in reviews/ that isn't .csv gets a warning, even a workbook that has been saved as one. Capitals don't matter in the endings, but do in the rest of the name.
- The blank review sheet has semicolons, for a spreadsheet that's set to Norwegian.
