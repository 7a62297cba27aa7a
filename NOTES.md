# Notes

## Open questions
- SPEC.md gives no API for the scheduler or the results server, so README.md defines one. Does the real farm match it?
- Does a run count if it passed, was retried and then failed? Here it doesn't: the last attempt alone decides.
- "Failed runs contribute nothing" is taken to be about counts. The points of a failed run's model still have to be reached, since otherwise a block whose tests all failed would raise the score.
- Which definitions are compatible? Here only those with the same name and exactly the same definition text. A name with two definitions is two points, and both are scored.
- Is a "test" a name, or a name and a seed? A point's "only test" is a name, however many of its seeds reached the point. The short set lists names with seeds, since another seed may reach other points.

## Rules that always hold
1. A failed run adds nothing to any count.
2. A retried run counts once.
3. Counts from different definitions of a point are never added together.
4. The short set reaches every point that the accepted runs reached.
5. A late, partial or damaged upload is never counted, and the report says that it's missing. A server that's down never looks like lost coverage.
6. A point that was reached on the previous night and isn't now is reported, unless it's exempt or a new definition has replaced it.
7. An exemption hides nothing after its last night.
