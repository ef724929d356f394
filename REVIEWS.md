# Reviews

## 2027-01-08, at 2759fd9
I read the code, and tried these on the built program:
- dispatch dates at each limit, odd ways to write a transmittal or a date, repeated rows, and dates that meet a return or a withdrawal
- spreadsheets' errors, stray quotes, ragged rows, odd revisions, renumbering, and `--reread` with go-aheads and answers
- a sheet or a ledger that's cut short, files and folders behind links, and one project inside another
- six runs at once, and 100 runs with a kill at a random moment and then another run. Each time there was one whole bundle
- 96,000 comments (a run takes 1.5 s), and 10,000 documents with 20,000 dispatch rows (6 s)

I found three bugs, and no panic or lost record. All dates below are in 2026.

### Bugs, worst first
**1. A spreadsheet's error goes out as a revision.**
- *Input:* documents.csv has `GA,Ga,#N/A,ga.pdf`, as a failed lookup of the revision gives, and ga.pdf exists. Run.
- *Right answer:* GA is held, as it is for a blank revision, or the row is a mistake. Rule 10 in NOTES.md says that a revision is never bundled on the strength of a spreadsheet's error. README.md describes such errors only in answers, but the owner's rule had no such limit, and a cover sheet can't be taken back.
- *What it did:* it issued T-0001 with revision `#N/A` on the cover, with exit 0 and no warning. After withdrawing that and listing the right revision, A, the drawing can't go out unchanged: "update the file of rev A: it's still rev #N/A". `#I/T` likewise sent out a draft after a rejection, and the title `#REF!` went onto a cover too.

**2. Comments in a linked folder under reviews/ are passed over, and the next revision goes out.**
- *Input:* GA revision A is sent on 11-02, and reviews/1.csv has `GA,A,2026-11-03,conditional,,`. The project's inbox/2.csv has the comment `GA,A,,,1,Wrong`, and reviews/customer is a symbolic link to ../inbox. The step Forge accepts a go-ahead on GA. List revision B with a new file and no answer, and run.
- *Right answer:* B is held, the go-ahead is `SUSPENDED` and Forge is `BLOCKED`, as they are when reviews/customer is a plain folder. Or else the command stops, as it does when a .csv there is such a link. NOTES.md lets reviews/ have subfolders, and SPEC.md never bundles past an unanswered comment.
- *What it did:* it issued T-0002 with exit 0, and showed the go-ahead `in force` and Forge `conditional`. It did warn, once the bundle was issued, that "reviews/customer wasn't read, since it isn't a .csv file". The owner found that warning too little for workbooks.

**3. A rejected revision goes out again, unanswered, under a number that the document had before.**
- *Input:* GA revision A is sent and rejected. It's renumbered as NOTES.md says, and goes out as GB revision B, which is rejected with a comment. Then GB leaves the list, and the same file is listed as GA revision B. Run.
- *Right answer:* exit 1. NOTES.md makes it a mistake to replace a sent document's number "with any number while its file is one that was sent". With the number GC it says "the file of GC was sent as GB, so list it as GB".
- *What it did:* it issued T-0003 with the very file that was rejected in T-0002, and no answer on the cover, with exit 0 and no warning. The comment stays in the report under GB.

### For the owner to decide
README.md or NOTES.md allows each of these. I saw them all, and each could hurt a user.
1. **A bundle's true date can be refused for good, so its reviews are called overdue early.** This is the open question in NOTES.md, and it goes against the ticket's first "Must hold". T-0001 has GA and MD, and is issued on Friday 11-06. That day GA is withdrawn, and its next revision is issued. Both bundles go out on Tuesday 11-10. The row `1,2026-11-10` is refused, and `--reread` can't move the withdrawal. Without the row, on 11-21 MD is "1 day overdue" with 15 days charged to the customer, when it's really due in 3 days, with 11.
2. **A bundle with no row in dispatches.csv counts as sent.** One that's still waiting for its signature after 15 days shows as overdue. Losing the sheet, or naming it Dispatches.csv where capitals matter, brings back the days of the runs with no warning.
3. **`--reread` can put a revoked go-ahead back in force with no warning.** If the rejection had no comments and its sheet has been removed, the step goes from `BLOCKED` to `conditional`.
4. **The workshop's copy isn't checked.** Changing or deleting a drawing in issued/T-0001/files gets no warning, though GO-AHEADS sends the workshop to it.
5. **An answer of `0`,** which a lookup of an empty cell gives, lets the revision out and puts a go-ahead in force. The owner has kept this rule once already.
6. **A comment that's reworded by `--reread` keeps its old answer.** After one warning, the next run issued a cover that answers "Thin wall" with "Painted".
7. **Some comments aren't read, and the next revision goes out.** One that's typed in an extra column gets no warning. An .xlsb, or a workbook beside a .csv of its name that may be out of date, gets only a warning.
8. **A document whose number and file both change** goes out without answers to its comments. The owner has kept this rule too.

## 2027-01-08, at 97e5900
The code is the same as in the review above, so its findings stand and aren't repeated. I read the code, and tried these on the built program:
- 600 random projects of four documents and five steps, with 30 commands each, against a model that I wrote for this review. They agreed on the steps, go-aheads, Slack, Waited, order of chasing, due dates, open comments and days
- in 200 of those, a ledger begun by the program at b594119, before go-aheads. In another 200, with no dispatches.csv, each report was the same as at cd8d785
- file names that are long, odd or not UTF-8, links for a drawing, issued/ and .staging, time zones, and the years 0 and 9999
- a drawing that's replaced or cut short during a run, a write that fails in the bundle or the ledger, and piping the program into itself
- apostrophes, markup and control characters in comments and answers, misspelled headings, and corrections that come too late
- 6,000 comments on one document (a report takes 0.6 s), and 200,000 rows of steps (2.4 s)

I found one small bug, and no panic, wrong count of days or lost record. All dates below are in 2026.

### Bug
**1. A comment or an answer loses its opening quotation mark, and goes onto the cover sheet that way.**
- *Input:* GA revision A is sent on 11-02. reviews/1.csv has `GA,A,2026-11-03,rejected,1,'+' and '-' are swapped`, and answers.csv has `GA,A,1,'+' now marks the open side`. List revision B with a new file, and run.
- *Right answer:* the cover repeats both as they were written. It quotes the customer and can't be taken back, and neither README.md nor NOTES.md says that a cell's text may change.
- *What it did:* T-0002's cover and `history` have `+' and '-' are swapped` and `+' now marks the open side`, with exit 0 and no warning. `'6 inch' is wrong` and `'-' is missing` lose the mark too, as does a later line of a comment that begins `'+'`. `'A' is wrong` keeps it.

### For the owner to decide
README.md or NOTES.md allows each of these, or doesn't rule it out. I saw them all, and the first two matter most.
1. **A go-ahead that was entered by mistake can't be corrected once the next revision is out.** GA revision A was rejected, but is entered as `conditional`. Revision B was waiting, so the same run issues it. Mending the sheet then stops the command, even with `--reread GA`, since earlier reviews are final. So the rejected drawing stays `in force` and Forge stays `conditional`, even after B is withdrawn. A late comment on A is final at once too: "Use 21 mm" can't be corrected to "Use 12 mm", though no cover sheet has it yet.
2. **A step is shown as waiting for the customer when the supplier could unblock it today.** GA revision A is conditional, B is with the customer, and a late comment on A suspends the go-ahead. Forge is `BLOCKED  customer: GA`, and "To do" says only "review rev B from T-0002, due in 13 days". Answering the comment makes Forge `conditional` at once. The report does show `SUSPENDED` and `UNANSWERED`, but SPEC.md asks whose turn is holding up manufacturing.
3. **A misspelled optional heading is passed over with no warning.** With `review-days` or `reviewdays` set to 30, the bundle goes out with 14 days, and on day 18 the review is "4 days overdue". `Review days` is read.
4. **A comment is cut at an unquoted comma if the header ends in blank columns.** Under a header that ends `comment,,`, the row `GA,A,2026-11-03,rejected,1,Too thin, so use 12 mm,` is recorded as "Too thin", with no warning. Without the blank columns it's a mistake.
5. **Some slips in a number pass for a new document.** With a new file, `GA-100` in place of `GA-0100` went out past an unanswered comment. So did `GA−100`, with a minus sign, in place of `GA-100`. `100` for `0100` and an en dash are refused. NOTES.md can be read as refusing all four.
6. **A rejected file goes out again under another listed document.** If GA and MD are both rejected, and their files change places in the list, each goes out as the other's revision B with no warning.
7. **There's no way back to an approved drawing.** A is approved, and B is sent and withdrawn. Listing A gives "rev A has been superseded", and listing its file as C gives "it's still rev A". The steps stay blocked until a file with other bytes is approved.
8. **An old ledger can reuse a number if the newest bundle's folder has been renamed.** With issued/T-0002 renamed "T-0002 sent" and the ledger restored from before it, a run issued another T-0002 with no warning.
9. **Losing a row of steps.csv can release a step with no warning,** since the ledger doesn't remember what a step needed.
