# Notes

## Open questions
None.

## Rules that must always hold
1. A record that I gave as a sample is never flagged by the findings that I got back.
2. Shuffling my samples changes nothing in the report. The order of my clocks, or of the names within one, makes no difference either, even to a failure.
3. Dropping a redundant finding loses me nothing: a record that passes the findings kept would have passed the dropped ones too, with their margin. Nothing is dropped for the sake of a finding that's withheld, or that a clock rules out.
4. Whatever the order of my fields, I never get an ordering that follows from a chain of earlier ones, each unconditional, or of its own category, or of one that's found to contain it, unless I set `keep_redundant`.
5. A finding's support is the number of my samples that meet its condition, and it's never below my threshold.
6. The search never tries more candidates than I allow, and tells me if it stopped early. A candidate is a set of fields in a group, whatever my clocks and margin. A category that all of my samples have is never a condition, so it takes no candidates from those that can be.
7. Huge integers never cause a crash, a false finding or a wrong verdict.
8. Just two kinds of finding are withheld as chance, even with `keep_redundant`, and each is judged by the samples that meet its condition. One is a list of two or more categories, none of which occurs twice. The other is a linear relation among k fields that show at most k combinations of values, unless its coefficients in lowest terms are all 1 or -1. Combinations that differ only by moves count as one.
9. Moving a record, by adding one amount to every field of a clock, never changes the verdict of a finding that was mined with that clock. Moving my samples, each by its own amount, changes nothing in the report.
10. Each range and each gap ends exactly at my samples, and a margin only widens it. A larger margin never flags a record that a smaller one passes, and none takes a bound across zero, so I still hear of a negative amount if no sample had one.
11. A finding that I save loads in every later version, and gives the same verdicts.
12. A Checker gives a record just what `violations` does, for any findings: the same ones in the same order, or the same failure. It asks my accessor for no other field, and other categories' findings don't slow it down.

## Other rules that a user would notice
- A value of the wrong kind in a new record breaks each rule that names its field. In a condition's field, it just doesn't meet the condition.
- A condition is one field holding one category. An integer is never a condition, so the accessor has to return a code or a flag as a category.
- Categories are compared byte for byte.
- In a finding's text, a category is always quoted. So is a field, unless its name starts with a letter or `_` and has only those, digits and dots. Inside quotes, a character that could break the line or reverse its direction is escaped, as JSON would write it.
- `mine` asks the accessor once for each sample and field, and a field that's named twice counts once.
- Of several faults, one is reported. The clocks' names are checked before any sample is read: first for one that isn't a field, and then for a field on two clocks. Next come mixed fields, and last a clock's field that holds only categories. Of several unknown names, the first in byte order is reported, and otherwise the first among the fields.
- The order of the fields matters. A relation is solved for its last field, earlier fields are searched first, and of two findings that say the same thing, the one about earlier fields is kept.
- Findings come a group at a time, in the order that the groups are searched. Within one come the categories that contain it, from the smallest up, and then lists of categories, constants, linear relations, ranges, gaps and then orderings. A gap with equal bounds goes with the other gaps, and the orderings whose two fields are closest come first.
- If two categories have the same samples, each contains the other, and a gap that they share is kept only for the one that's searched first.
- A linear relation is in lowest terms, has no field that it doesn't need in order to hold and be balanced, and has a positive last coefficient.
