# Reviews

## 2027-01-08, at 3214370

One small bug. No wrong sum, lost data, leak or panic was found.

### What was tried, on the built server
- About 47,000 dry runs on 11,800 drawn bills, with sections, links, credits, huge numbers and targets at the ends of their ranges. Each that was priced was tried again with a balancing item. A separate model agreed on the ranges, limits, sums and refusals, and on the margins and client copies of the 11,500 that balanced.
- Odd numbers, headings, quotes and line endings in the CSV, misspelt and repeated JSON fields, text like a formula or a closing row, and an upload that was cut short.
- Nine bills of 50,000 items or about 16 MB. No request took over 0.6 s.
- A stranger, the admin and an estimator on the tenders' routes, repeated requests, 200 races of two acceptances with a mark and a dry run, kills while writing, and data that the previous release saved.

### Bugs
1. **A mark's ref is measured before it's trimmed** (minor).
   - Input: upload a bill with a ref of 100 `r`s and a space after them, which is accepted. Then `PATCH` the bill with `{"items":[{"ref":"…","fixed":true}]}`, giving the same 101 characters.
   - Right answer: 200, and the item is fixed. NOTES.md says that a ref may have 100 bytes, and that the spaces around it are dropped in a mark as in an upload. The same text works as a `balancing_item`.
   - What it did: 400, `items[0].ref: must have 1 to 100 bytes`. Without the space it's a 200.

### For the owner to decide
Each of these was seen, and may be what's wanted. Depot is the bill under "A balancing item" in README.md.

1. **The client copy puts a `'` inside ordinary descriptions.** One with the three lines `Door, including:`, `- frame` and `- hinges` is printed with `'- frame` and `'- hinges`, and `Levels +1.5,+3.0 m` becomes `Levels +1.5,'+3.0 m`. That guards against formulas, but changes the client's own wording. NOTES.md tells only of a `'` before the text. Is that acceptable?
2. **Balancing can wreck a small lump sum, and no reply gives the size of the move.** Dig is 1,000,000 at 1.00, and Gate, the balancing item, is 1 at 500.00. A bid of 994,500 prices Gate at 4,500.00, and one of 1,000,000 at 0.00. The ticket asks for that, but an earlier one said that no director could send those rates, and the summary shows just a remainder of 0.00. Should it show the amount that was moved?
3. **A retried dry run can be refused though it was saved.** On Depot, send `{"target":31147.25,"balancing_item":"A1"}` with an `Idempotency-Key`, mark A1 as fixed, and send it again. That's a 422 `cannot_balance`, while the first is listed as stale. If C1 is marked instead, the first 201 comes back, still saying `current`. Should a retry always get the first reply?
4. **The client can often work out a section target,** since the printed total usually equals it, and can spot a balancing item whose rate is off its step. Does rule 7 of NOTES.md mean only that targets aren't labelled?
5. **With every section named, their rounding adds up, and can't be balanced.** Three sections, each with 1,000,000 at 1.00 and a target of 996,000, leave -12,000.00, though half a step is worth 5,000.00. This bears on the first open question in NOTES.md.
6. **A colleague's work can be lost without warning.** Uploading the same file again frees a rate that someone else marked as fixed. Once a director reopens a tender, any estimator can delete it, along with the dry run that was sent to the client.
7. **The admin can make a director and sign in as them,** and so see costs and accept a bid.

These known gaps could hurt too, but the owner has already settled them, and they behave as README.md says:
- A share of one step, 100.00, was priced at 0.00 and at 200.00.
- Depot was priced for 3,114, a digit short, at a loss of 24,836.00.
- A floor that's set at cost printed that cost.
- The links `dig`, `dig`, `dgi` and `dgi` gave 8.40 and 6.60. So did `café` written in Unicode's two ways, which look the same.
- The list of dry runs was a 507 after 19 that each named 50,000 sections. Accepting and exporting still worked.

Filling a server that has just 256 MB wasn't tried.
