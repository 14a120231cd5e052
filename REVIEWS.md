# Reviews

Both of the bugs below have been fixed, and the owner has settled all of the questions. NOTES.md and README.md say what holds today.

## 2027-01-08, at 3214370

One small bug. No wrong sum, lost data, leak or panic was found.

### What was tried, on the built server
- About 47,000 dry runs on 11,800 drawn bills, with sections, links, credits, huge numbers and targets at the ends of their ranges. Each that was priced was tried again with a balancing item. A separate model agreed on the ranges, limits, sums and refusals, and on the margins and client copies of the 11,500 that balanced.
- Odd numbers, headings, quotes and line endings in the CSV, misspelt and repeated JSON fields, text like a formula or a closing row, and an upload that was cut short.
- Nine bills of 50,000 items or about 16 MB. No request took over 0.6 s.
- A stranger, the admin and an estimator on the tenders' routes, repeated requests, 200 races of two acceptances with a mark and a dry run, kills while writing, and data that the previous release saved.

### Bugs
1. **A mark's ref is measured before it's trimmed** (minor).
   - Input: upload a bill with a ref of 100 `r`s and a space after them, which is accepted. Then `PATCH` the bill with `{"items":[{"ref":"…","fixed":true}]}`, giving the same 101 characters.
   - Right answer: 200, and the item is fixed. NOTES.md says that a ref may have 100 bytes, and that the spaces around it are dropped in a mark as in an upload. The same text works as a `balancing_item`.
   - What it did: 400, `items[0].ref: must have 1 to 100 bytes`. Without the space it's a 200.

### For the owner to decide
Each of these was seen, and may be what's wanted. Depot is the bill under "A balancing item" in README.md.

1. **The client copy puts a `'` inside ordinary descriptions.** One with the three lines `Door, including:`, `- frame` and `- hinges` is printed with `'- frame` and `'- hinges`, and `Levels +1.5,+3.0 m` becomes `Levels +1.5,'+3.0 m`. That guards against formulas, but changes the client's own wording. NOTES.md tells only of a `'` before the text. Is that acceptable?
2. **Balancing can wreck a small lump sum, and no reply gives the size of the move.** Dig is 1,000,000 at 1.00, and Gate, the balancing item, is 1 at 500.00. A bid of 994,500 prices Gate at 4,500.00, and one of 1,000,000 at 0.00. The ticket asks for that, but an earlier one said that no director could send those rates, and the summary shows just a remainder of 0.00. Should it show the amount that was moved?
3. **A retried dry run can be refused though it was saved.** On Depot, send `{"target":31147.25,"balancing_item":"A1"}` with an `Idempotency-Key`, mark A1 as fixed, and send it again. That's a 422 `cannot_balance`, while the first is listed as stale. If C1 is marked instead, the first 201 comes back, still saying `current`. Should a retry always get the first reply?
4. **The client can often work out a section target,** since the printed total usually equals it, and can spot a balancing item whose rate is off its step. Does rule 7 of NOTES.md mean only that targets aren't labelled?
5. **With every section named, their rounding adds up, and can't be balanced.** Three sections, each with 1,000,000 at 1.00 and a target of 996,000, leave -12,000.00, though half a step is worth 5,000.00. This bears on the first open question in NOTES.md.
6. **A colleague's work can be lost without warning.** Uploading the same file again frees a rate that someone else marked as fixed. Once a director reopens a tender, any estimator can delete it, along with the dry run that was sent to the client.
7. **The admin can make a director and sign in as them,** and so see costs and accept a bid.

These known gaps could hurt too, but the owner has already settled them, and they behave as README.md says:
- A share of one step, 100.00, was priced at 0.00 and at 200.00.
- Depot was priced for 3,114, a digit short, at a loss of 24,836.00.
- A floor that's set at cost printed that cost.
- The links `dig`, `dig`, `dgi` and `dgi` gave 8.40 and 6.60. So did `café` written in Unicode's two ways, which look the same.
- The list of dry runs was a 507 after 19 that each named 50,000 sections. Accepting and exporting still worked.

Filling a server that has just 256 MB wasn't tried.

## 2027-01-08, a second review, at 3546318

One bug, which takes very many dry runs to reach. No wrong sum, leak or panic was found. This looked where the review above didn't, and the code hasn't changed since.

### What was tried, on the built server
- Accounts: odd names and passwords, changing a password, logging out, a removed person's token, a name that's used again, 264 people, and replacing the admin. Paging 450 tenders, and one tender's dry run under another's id.
- The data folder: each file cut short, changed by a bit or removed, a link to it, a second server on it, and files that can't grow. The server either had all that it had saved, or refused to start.
- Data from two older releases, 590eb91 and ffa7177, with 300 drawn tenders each. Every client copy was the same byte for byte, and new dry runs gave ffa7177's rates. That release refused to start on data with sections.
- Filling a server of 256 MB, with dry runs and with tenders. Deleting tenders that have thousands of dry runs.
- 360 targets on 90 bills of 50,000 items that were built to slow the search. None took 2 s. Fourteen bills of 12 to 16 MB, most of them text that needs escaping. Forty marks, and then forty dry runs, at once on a bill of 50,000 items, with none lost.

### Bugs
1. **A tender with very many dry runs can't be deleted.**
   - Input: upload 50,000 items, each 1 at 1.00, and send `{"target":45000}` 6,000 times, which took a script four minutes. Then `DELETE /tenders/:id`. If each item is a section with a name of 100 bytes, and each dry run names them all at 0.90, then 160 dry runs are enough, in under 20 s.
   - Right answer: 204, and the tender is gone. It isn't accepted, nothing limits its dry runs, and README.md gives deleting it as the only way to be rid of them.
   - What it did: 422 `over_cpu` after a second, saying "ask for less at once", which a caller can't do. It did so on every try, after a restart, and after the bill was replaced by one of three items. The server went on using about 2.4 GB. The counts will depend on the machine: here, tenders with 3,200 and with 80 of those dry runs were deleted.

### For the owner to decide
Each of these was seen, and may be what's wanted.

1. **An admin who has left can't be shut out.** After a restart with a new `ADMIN_PASSWORD`, the old password works and the new one doesn't, with no warning. A new `ADMIN_NAME` adds a second admin, who gets a 403 `outranked` on removing the first. The first then added a director, and read a bill's costs. NOTES.md says that the admin has to be trusted, but not that it's for good. Should there be a way to remove one?
2. **A small cut can take a large rate to nil, and the summary shows nothing odd.** Dig is 100,000 at 10.00 with a floor of 9.80, and Hall is 1 at 30,000.00 with none. A bid of 980,000, a cut of under 5%, prices Hall at 0.00. The allowance doesn't limit a share. Should a dry run show its largest change of rate?
3. **An item with no quantity can hold a link across parts.** Section E has Dig, 100,000 at 8.50, and Fill, 2,500 at 20.00. Section D has Pipe, 100 at 100.00, and an item of quantity 0 that's linked to Dig. A bid of 865,000 prices Fill at 19.00. With D named at its present 10,000, Dig is held, and Fill is 2.00. The ticket on sections asks for that, but NOTES.md says that an item with no quantity follows the one that it's linked to. Which should win?
4. **A rate under half its step can be priced at nil, with no change in the bid.** Strip is 100,000 at 0.40 and Hall is 1 at 200,000.00, each with a step of 1.00. The present total, 240,000, prices Strip at 0.00 and Hall at 240,000.00. Should such a step be refused in the upload?
5. **A server of 256 MB fills sooner than README.md says, and a restart makes it worse.** With one bill of 50,000 items and 15 MB, the 138th dry run got the 500, and not one "after a few hundred". The last saved one still opened, but after a restart that was a 507, even a minute later. Accepting, exporting and deleting still worked, so a director could accept rates that they couldn't open. Is a server that small meant to take the largest bill?
6. **An empty row is skipped only if it has the header's number of cells, or no characters.** A last line of one space, or `,,` in a file of seven columns, is a 400 that names the line. NOTES.md says just that empty rows are skipped.
7. **One write was lost when the data folder was replaced by a copy while the server ran.** A new tender got a 201, and wasn't there after a restart. From half a second later, writes got a 503. Should README.md say to stop the server before restoring its data?
