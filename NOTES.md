# Notes

## Open questions
- **Who is charged when an approved document is revised again?** Here the clock stops at approval, and starts again when the next revision is submitted. The days in between are charged to nobody.
- **Does an approval that comes with comments release manufacturing?** Here it does, and its comments have to be answered before any later revision goes out. If the customer wants to see the document again first, the verdict has to be `rejected`.
- **May a new revision overtake one that the customer still has?** Here it waits, since comments may be on their way. To take a revision back, enter the verdict `withdrawn` for it.
- **Calendar days or working days?** Calendar days, since the spec charges every day.
- **Should comments follow a document that's renumbered?** Here they don't. If its number and its file both change, it's a new document and goes out at once, and the old number's open comments show only in `history`. The alternative is a column in the list for the former number.
- **Should a review that can't be read stop the run?** Here a file in reviews/ that isn't .csv gets a warning, and the bundle is issued, though the file may hold comments. The alternative is to refuse, and then marked-up PDFs can't be kept there.
- **May `--reread` drop a comment that has no answer?** Here it may, so that one entered by mistake can be removed, and the run after it can then bundle the revision. The alternative is that every recorded comment needs an answer, even if that's "entered by mistake".
- **May a run be dated in the past?** Here it may, back to the last submission or return. That dates its cover sheet too, and charges the days since to the customer. The alternative is to allow `--today` only for reports.
- **Does a changed review_days apply to a revision that the customer already has?** Here it does, so the report can call a review overdue that its cover sheet doesn't. The alternative is to go by the cover sheet, and then an agreed extension can't be entered.

## Rules that must always hold
1. An approval counts only for the revision that the customer reviewed.
2. A manufacturing step is released only when every document that it needs is approved.
3. A revision with unanswered comments is never bundled.
4. Every day between first submission and approval is charged to exactly one side.
5. An issued cover sheet never changes, and its number is never used again.
6. The customer is never sent the same revision twice.
7. A run that is cut short issues a whole bundle or none.

## Other rules
- A day belongs to whoever holds the document when it ends. So the day of sending is the customer's, the day of return is the supplier's, and today isn't charged yet. A bundle counts as sent on the day of its run.
- Today is the machine's local date. It can't be before anything in the ledger or in a review sheet, and a run can't be dated in the future.
- Listing a new revision blocks the document's steps at once. So does changing or removing an approved revision's file.
- Listing an earlier revision again doesn't bring back its approval, even if the later one was withdrawn.
- Revisions have no order of their own: any name that hasn't been sent is new.
- A revision is held if its file is missing, is empty, or is the same as an earlier revision's.
- A comment is open until the customer approves a revision that went out with its answer. Until then, every cover sheet for that document repeats both.
- A comment may arrive late, on any revision that has a verdict. It holds the next revision, but doesn't undo an approval.
- Once a run has recorded a review sheet, removing the sheet changes nothing. A sheet that contradicts the record is a mistake.
- `--reread` forgets the verdict and the comments of the last revision sent, and takes them from the sheets that are there. Earlier reviews are final. Each comment that it drops or rewords gets a warning, and then that run issues no bundle.
- Any mistake in any sheet stops the command before it changes anything, and all of the mistakes are listed. Those that take a look at the documents' files are listed once the rest are mended.
- No two columns of a sheet may have the same heading, even if they aren't read.
- reviews/ and answers.csv may be missing, and reviews/ may have subfolders. A file there that isn't .csv gets a warning, and hidden files and spreadsheets' lock files are passed over.
- Warnings go to standard error, and leave the exit code at 0. A changed, missing or unreadable cover sheet in issued/ is a warning, and is never overwritten. The other files there aren't checked again.
- Document numbers, revisions and comment numbers are read as capitals. Leading zeros don't matter in a revision or a comment number that's all digits, since spreadsheets drop them.
- Names look alike if they differ only in invisible characters, in the kind of dash, or in the kind or number of spaces between words. Lookalikes are one step, one column or one revision, and a document's number that looks like another's is a mistake. A cell in which nothing shows is blank.
- A document is known by its number, so under another number it's a new document. But it's a mistake to replace the number of one that has been sent with the same digits and other leading zeros, or with any number while its file is one that was sent. To renumber it on purpose, keep the old number on the list, with no file, until the new one has gone out.
- A document's file is inside the project's folder, and isn't another document's, even through a link. A copy is allowed.
- A document that's taken off the list stays in the report's days, which go on being counted.
- Among documents with the same slack, the one that has waited longer is chased first, and then the one that blocks more steps. Those that block no step come last.
- The blank review sheet has semicolons, for a spreadsheet that's set to Norwegian.
