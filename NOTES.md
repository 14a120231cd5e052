# Notes

## Open questions
- **Does one server serve one firm?** The spec speaks of one, so every estimator and director sees every tender.
- **Should a blank floor mean the item's cost?** Here it means 0, so a deep cut can price an item at a loss.

## Rules that must always hold
1. Each line's amount is its printed quantity times its printed rate, to the nearest cent.
2. The line amounts and the remainder, which is shown separately, add up to the bid exactly.
3. A fixed rate never changes, and no rate goes below its floor or above its ceiling.
4. Linked items have the same rate.
5. A target outside the permitted range is refused, and any target inside it is priced.
6. The client gets just the prices that a director accepted.
7. The client never sees our costs or margins.
