# Notes

## Open questions
The spec leaves these open. Each says what the package does today.
- **Should a search that reaches its cap fail?** It doesn't. It returns what it has found, and the report says that it's incomplete.
- **May one field hold both integers and categories, or be missing?** No. Mining refuses a mixed field by name, where the alternative is to leave it out silently.
- **Does a repeated sample add support?** Yes. Support counts samples, and not different samples, so a linear relation can rest on a few points that were each seen often.

## Rules that must always hold
1. A record that I gave as a sample is never flagged by the findings that I got back.
2. Shuffling my samples changes nothing in the report.
3. Dropping a redundant finding loses me nothing: a record that passes the findings kept would have passed the dropped ones too.
4. A finding's support is the number of my samples that meet its condition, and it's never below my threshold.
5. The search never tries more candidates than I allow, and tells me if it stopped early.
6. Huge integers never cause a crash, a false finding or a wrong verdict.
