# Notes

## Open questions
None.

## Rules that must always hold
1. A record that I gave as a sample is never flagged by the findings that I got back.
2. Shuffling my samples changes nothing in the report.
3. Dropping a redundant finding loses me nothing: a record that passes the findings kept would have passed the dropped ones too. Nothing is dropped for the sake of a finding that's withheld.
4. A finding's support is the number of my samples that meet its condition, and it's never below my threshold.
5. The search never tries more candidates than I allow, and tells me if it stopped early.
6. Huge integers never cause a crash, a false finding or a wrong verdict.
7. I never get a list of two or more categories unless one of them occurs twice among the samples that meet its condition.
8. I never get a linear relation among k fields unless the samples that meet its condition show more than k combinations of values in them, or its coefficients in lowest terms are all 1 or -1.
9. Nothing else is withheld as chance, and `keep_redundant` brings back nothing that is.

## Other rules that a user would notice
- A value of the wrong kind in a new record breaks each rule that names its field. In a condition's field, it just doesn't meet the condition.
- A condition is one field holding one category. An integer is never a condition, so the accessor has to return a code or a flag as a category.
- A field can't be missing, so the accessor has to return a value for each, or fail.
- Categories are compared byte for byte.
- In a finding's text, a category is always quoted. So is a field, unless its name starts with a letter or `_` and has only those, digits and dots. Inside quotes, a character that could break the line or reverse its direction is escaped, as JSON would write it.
- `mine` asks the accessor once for each sample and field, and a field that's named twice counts once.
- Of several mixed fields, the first that was named is reported.
- The order of the fields matters. A relation is solved for its last field, earlier fields are searched first, and of two findings that say the same thing, the one about earlier fields is kept.
- Findings come a group at a time, in the order that the groups are searched. Within one come the categories that contain it, from the smallest up, and then lists of categories, constants, linear relations, ranges and then orderings.
- A linear relation is in lowest terms, has no field that it doesn't need, and has a positive last coefficient.
