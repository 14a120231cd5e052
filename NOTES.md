# Notes

## Open questions
None.

## Rules that must always hold
1. Each line's amount is its printed quantity times its printed rate, to the nearest cent.
2. The line amounts and the remainder, which is shown separately, add up to the bid exactly.
3. A fixed rate never changes, and no rate goes below its floor or above its ceiling, whichever sections are named.
4. Linked items have the same rate, even in different parts. A part is a section that a dry run names, or the rest of the bill.
5. A target outside its part's permitted range is refused, as is a bid of over 15 digits, and any other is priced. Here the rest's target is the bid less the section targets.
6. The client gets just the prices that a director accepted.
7. The client never sees our costs, margins or section targets.
8. Before any balancing, each part's rates take up its change, and miss its target by at most half a step of one of them. Here the rest's target is the bid less the named sections' line amounts, or the nearer end of its range.
9. A saved dry run that isn't stale keeps rules 2 to 5, 8 and 14 for its tender's bill.
10. In a new dry run, no rate is further from its share in its part than its allowance, but for the remainder that's added to a balancing item.
11. A named section's rates depend only on the bill and its own target.
12. Each printed section total is the sum of its lines, and those totals and the remainder add up to the bid exactly.
13. Either every item of a bill has a section or none has, and each section's items are together.
14. With a balancing item, the printed line amounts alone add up to the bid exactly.
15. Every other item's rate is just what it would be without a balancing item.
16. Once a new admin is added, no earlier admin can sign in or use a token, and replacing one never leaves the server without an admin.
17. Any tender that isn't accepted can be deleted.
18. Adding empty rows to a file never changes the bill that's read from it.

## Other rules
- One server serves one firm, so every estimator and director sees every tender.
- Half a cent is rounded away from zero.
- A credit (a negative rate), a nil rate and a rate with no quantity stay as they are, as if fixed. An item with no quantity does follow one that it's linked to in its own part.
- Where the common factor puts several rates halfway between two steps, each share is rounded up in the bill's order, if that brings the total nearer. The factor is 1 if scaling comes no nearer than that.
- A fixed rate isn't rounded to its step. A movable one always is before any balancing, even if the target is the present total. That can leave the present total outside the permitted range.
- Floors and ceilings are rounded inward to the step, and a bill is refused if that leaves an item no rate.
- A bill is refused if a rate is already outside its own floor or ceiling, even a fixed one.
- Linked items have to be uploaded with the same rate and step. They share the strictest of their limits, and fixing one holds them all.
- Refs are compared exactly, so `a1` isn't `A1`. Spaces of any kind, line breaks and invisible characters around a ref, a link or a section's name are dropped, in an upload, a mark and a section target. Headings also ignore case.
- `missing_section` and `split_section` come after a repeated ref, and before any fault in the rates or links. A section's name that's too long is a 400, as a link is.
- `suspect_link` and then `step_too_large` are an upload's last refusals, after any other fault in the file, an unknown tender and an accepted one.
- A saved bill with a suspect link can still be shown, marked and priced, with `Dig` and `dig` as two links. Its file is refused if it's uploaded again.
- So can a saved bill with a rate that's less than its step, though that rate may be priced at nil. Its file is refused too.
- A heading or a subtotal row that has no quantity or rate is refused.
- A quantity is under a billion and a rate under ten billion. A bid has at most 15 digits, which also caps the permitted range, and so have an uploaded bill's total and cost. An adjusted line, a margin or the sum of the items may have more. A ref, a link or a unit may have 100 bytes, and a description 10,000.
- A section target whose name is blank or too long is `unknown_section`. One that's both repeated and out of range is `repeated_section`. A dry run shows the trimmed names. A `section_targets` of null is a 400.
- Section targets that leave no bid of 15 digits are `out_of_range` with no `field`, and the message says that no bid would do.
- Only the parts' ranges apply. A link across parts stays at the estimator's rate, even off its step, so a bid just outside the whole bill's range may be priced. Even an item with no quantity holds a link in that way.
- An item in a named section is `cannot_balance`, since it would break rule 11. So a dry run that names every section can't be balanced.
- An unsuitable item is `cannot_balance` even when nothing is left over.
- A balancing item may end anywhere from its floor to its ceiling as they were given, not as rounded to its step. It may end at nil, but not below, even if its floor is negative.
- In a saved bill with a suspect link, an item whose link no other item has can be the balancing item.
- Only showing a bill lists its sections. The replies to an upload and to marks don't.
- An upload replaces the whole bill, including its marks.
- A mark whose `fixed` is null leaves that as it is. Only `false` frees a rate.
- Any change to the bill makes its dry runs stale. They stay in the list, but can't be opened or accepted.
- A dry run that's retried with its `Idempotency-Key` is priced again first, so it may be refused if the bill has changed. Otherwise it gets its first reply.
- A dry run that was saved before there were allowances keeps its rates, and can be opened, accepted and exported.
- An accepted tender can't be changed or deleted, or have another dry run accepted, until a director reopens it. New dry runs are still allowed. Only the current acceptance is kept.
- The remainder may be negative. It takes whichever sign is nearer to zero.
- A dry run's margin is its target less the bill's cost.
- In the client copy, a ref, description or unit that a spreadsheet would run or read as a number, such as `=A1` or `1.10`, gets a `'` before it. So does what looks like a formula after a comma or a line break, as in `+1.5,'+3.0`.
- The admin can't see tenders, but chooses each person's first password, so has to be trusted. Someone who forgets their password is removed and added again.
