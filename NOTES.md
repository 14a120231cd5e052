# Notes

## Open questions
None.

## Rules that must always hold
A *part* is a section that a dry run names, or the rest of the bill. README.md explains the other terms.

1. Each line's amount is its printed quantity times its printed rate, to the nearest cent.
2. The line amounts and the remainder, which is shown separately, add up to the bid exactly. Each printed section total is the sum of its lines, and with a balancing item the remainder is nil.
3. A fixed rate never changes, no rate goes below its floor or above its ceiling, and linked items have the same rate, whichever sections are named.
4. A target outside its part's permitted range is refused, as is a bid of over 15 digits, and any other is priced. Here the rest's target is the bid less the section targets.
5. Before any balancing, each part's rates take up its change, and miss its target by at most half a step of one of them. Here the rest's target is the bid less the named sections' line amounts, or the nearer end of its range.
6. In a new dry run, before any balancing, no rate is further from its share in its part than its allowance.
7. Balancing changes no rate but the balancing item's.
8. A named section's rates depend only on the bill and its own target.
9. A saved dry run that isn't stale keeps rules 2 to 5 for its tender's bill.
10. The client gets just the prices that a director accepted, and never sees our costs, margins or section targets.
11. Either every item of a bill has a section or none has, and each section's items are together.
12. Adding empty rows to a file never changes the bill that's read from it.
13. Any tender that isn't accepted can be deleted.
14. Once a new admin is added, no earlier admin can sign in or use a token, and replacing one never leaves the server without an admin.

## Other rules

**Uploads and marks**
- A quantity is under a billion and a rate under ten billion. An uploaded bill's total and cost have at most 15 digits, and the permitted range stops there too. An adjusted line, a margin or the sum of the items may have more. A ref, a link or a unit may have 100 bytes, and a description 10,000.
- Spaces of any kind, line breaks and invisible characters around a ref, a link or a section's name are dropped, wherever it's typed. It's then compared exactly, so `a1` isn't `A1`. Headings also ignore case.
- A name that's too long is a 400 in an upload or a mark. In a dry run, one that's blank or too long is unknown. A mark's blank ref isn't trimmed, so it's unknown if it has 1 to 100 bytes, and otherwise a 400.
- A bill is refused if a rate is already outside its own floor or ceiling, even a fixed one. Floors and ceilings are rounded inward to the step, and it's also refused if that leaves an item no rate.
- Linked items have to be uploaded with the same rate and step. They share the strictest of their limits, and fixing one holds them all.
- `missing_section` and `split_section` come after a repeated ref, and before any fault in the rates or links. `suspect_link` and then `step_too_large` come last, after any other fault in the file, an unknown tender and an accepted one.
- A mark whose `fixed` is null leaves that as it is. Only `false` frees a rate.

**Pricing**
- Half a cent is rounded away from zero. The remainder takes whichever sign is nearer to zero.
- A credit (a negative rate), a nil rate and a rate with no quantity stay as they are, as if fixed. An item with no quantity does follow one that it's linked to in its own part, and holds one that's in another part.
- Where the common factor puts several rates halfway between two steps, each share is rounded up in the bill's order, if that brings the total nearer. The factor is 1 if scaling comes no nearer than that.
- A fixed rate isn't rounded to its step. A movable one always is before any balancing, even if the target is the present total. That can leave the present total outside the permitted range.
- Only the parts' ranges apply. A link across parts isn't rounded to its step, so a bid just outside the whole bill's range may be priced.
- A section target that's both repeated and out of range is `repeated_section`. Targets that leave no bid of 15 digits are `out_of_range` with no `field`, and the message says that no bid would do. A `section_targets` of null is a 400.
- A balancing item may end anywhere from its floor to its ceiling as they were given, not as rounded to its step. It can't be in a named section, since that would break rule 8, so a dry run that names every section can't be balanced.

**Dry runs and tenders**
- A dry run shows its names trimmed. Its margin is its target less the bill's cost.
- Any change to the bill makes its dry runs stale. They stay in the list, but can't be opened or accepted.
- A dry run that's retried with its `Idempotency-Key` is priced again first, so it may be refused if the bill has changed. Otherwise it gets its first reply.
- An accepted tender can't be changed or deleted, or have another dry run accepted, until a director reopens it. New dry runs are still allowed. Only the current acceptance is kept.
- In the client copy, a ref, description or unit that a spreadsheet would run or read as a number, such as `=A1` or `1.10`, gets a `'` before it. So does what looks like a formula after a comma or a line break, as in `+1.5,'+3.0`.
- What an earlier version saved can still be used. A bill with a suspect link, or a rate that's less than its step, can be shown, marked and priced, though its file would now be refused. There `Dig` and `dig` are two links, an item whose link no other has can be the balancing item, and a rate under its step may be priced at nil. A dry run from before there were allowances keeps its rates, and can be opened, accepted and exported.

**People**
- One server serves one firm, so every estimator and director sees every tender.
- Someone who forgets their password is removed and added again.
