# Notes

## Open questions
SPEC.md is a short brief, so these were decided without the owner.
- **Which values are positions?** Python doesn't say, so names decide, by words that the table lists. Is that how the layouts are named?
- **Is `icon.left` a coordinate, or a distance from the side as in CSS?** It's taken as a coordinate.
- **How is an item marked as fixed?** By the comment `# mirror: fixed`, or by a line in the table.

## Rules that must always hold
1. Mirroring twice gives back an equivalent of the original.
2. Sums that differ only in the order of their terms always agree.
3. A vertical position is never expected to flip.
4. An item that's marked as fixed is never expected to flip.
5. No statement is overlooked: each has one counterpart in the other branch, or is reported.
6. The expression that's shown is the true mirror image, so writing it in mends the layout.
7. A file that couldn't be checked never passes as clean, and the code that's checked is never run or changed.
