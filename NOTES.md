# Notes

## Rules that always hold
1. A failed run adds nothing to any count.
2. A retried run counts once, by its last attempt in the list that was read last, even after a wait.
3. Counts from different definitions of a point are never added together.
4. The short set reaches every point that the accepted runs reached. It has a slow test's run only for a point that no other run in the set reaches, and that only slow tests reached.
5. A late, partial or damaged upload is never counted, and the report says that it's missing. Nothing in an upload that's served whole and matches its checksum can stop the report.
6. A server that can't be reached, refuses a call or sends a web page never looks like lost coverage.
7. A point that was reached on the earlier night, or on any night of the history, and isn't now is reported, unless it's exempt, replaced, or an older loss that's chance.
8. An exemption hides nothing after its last night.
9. A point is never called a confirmed loss while a test that reached it on any of those nights has a missing run that could have reached it.
10. Every finding is listed once, confirmed or not, and a night with a finding never exits 0.
11. Every point that's reported without `--history` is reported with it, and the history never changes the later night's counts, scores or short set.
12. Calling a test slow never changes a count, a score, a finding or the exit code.

## Other rules

### Models and points
- Definitions are compatible only if they have the same name and exactly the same text. A name with two definitions is two points, and both are scored.
- A night's points are those of the models that its runs' last attempts name. That includes a failed run's model, since otherwise a block whose tests all failed would raise the score.
- A model that's absent or unreadable is listed as missing, and its points aren't scored, which can raise the score. One with half of a surrogate pair counts as unreadable.
- A model's id has to stand for the same definitions always, since an upload names only the id. If the farm changed a model in place, older counts would be read by the new definitions, and an unreached new point would pass for an old hole, with exit code 0.

### Runs and uploads
- One bad count, or a name that isn't in the run's model, makes the whole upload damaged.
- If one attempt is listed with two statuses, a result beats no result, and a failure beats a pass.
- If its rows have one status and different tests, seeds or models, the first of them is the one that's shown, that adds its model's points to the night, and that a cause is taken from.
- When a missing run's rows name different tests or models, each row counts as a missing run of its own test, for a lost point or one that's in no model now. A model that only a later row names isn't fetched, so it's taken to be able to have any point. That can leave a real loss unconfirmed, with exit code 3.
- If one upload is listed several times, complete beats partial, and two different checksums make it damaged. The order never matters.
- In a list, half of a surrogate pair is read as U+FFFD, so runs whose ids differ only there are taken for one.

### Calls
- A 404 for counts or a model means that it's late. A 404 for a list is a failed call, and so is a 2xx other than 200.
- A call that may succeed later gets up to five tries of 60 s each. That's one with no answer, one whose answer broke off, a 408, 429, 500, 502, 503 or 504, or a 507 whose Retry-After header asks for a wait. These are also the failures that `--wait` sits out.
- Three of those get no more tries: an answer with the header `x-should-retry: false`, a 429 or a 503 whose headers can't be read, and a connection that fails for a lasting reason, such as a bad certificate.
- On a server that sends no lengths, an upload that's stored cut short and listed with the checksum of the whole means no report, and `--wait` waits out a web page.

### Waiting
- `--wait` reads both of the later night's lists each time that it asks, even if it was a call for another night that failed. It waits for the runs and counts that they leave outstanding, including counts that are listed and get a 404.
- It doesn't wait for a damaged run, for models, for a night that has no runs yet, or for a past night's missing results.
- A call's tries go on past the end of `--wait`, and its 30 s begin after the last.
- Models and counts are only fetched once the lists leave nothing outstanding, or the time is up. A model that was read isn't fetched again. Nor is an upload that has arrived, even if it's damaged, unless the lists give it another checksum or model.
- An older night's uploads may be downloaded again in one case, which is when a retry makes the later night lose a point while `--wait` sits out a failed call for the history. The nights before the earlier one kept no counts of that point, so they're read again, from the cache if there is one.

### Findings
- Every night is read from the servers each time and judged by the same plan, on its own date. So an expired exemption makes new holes, and one that's deleted from the plan doesn't.
- A "test" is a name, however many of its seeds reached a point. A loss's causes and its "only test" come from the last night that reached it, though other tests may have reached it before that.
- A cause is what became of a run that reached the point. That run is matched with the first of these that its test has on the later night:
  1. Runs on the same model.
  2. Runs on models that are new to the test and have the point.
  3. Runs on models that are new to the test and are missing.

  Of those, runs with the same seed come first, and their commonest outcome is given. With no match, the test "only ran on other models" or "had no run scheduled".
- An older loss that takes the place of another finding is judged as a loss, and can be unconfirmed. So while one of its tests has a missing run, `--history` can turn exit code 1 into 3.
- A finding that stays because its older loss is chance keeps its own kind, isn't chance, and has no `last_reached`.
- `--history 1` has the earlier night alone, and does judge chance.

### Scores and the short set
- An exempt point that's reached anyway counts as reached.
- A weight is a whole number from 0 to 4,294,967,295. A weight of 0 affects only the score, and its holes are still reported.
- Scores are rounded to a hundredth of a percent, and one that would round up to 100% is shown as 99.99%.
- The short set lists tests with their seeds, since another seed may reach other points. Slow runs that it can't do without come last, and the report doesn't remark on them.
- A slow test has had a run if any row for a run's last attempt names it with that attempt's status, even if the rows disagree. An attempt that was retried doesn't count.

### Dates, the cache and the output
- "Yesterday" is by the local time zone.
- The cache has a folder for each night. Nothing is removed from it, and any night's folder can be deleted between runs.
- In the text report, a row with a cell of over 300 bytes is shown whole, and isn't lined up with the others.
- In the JSON report a merged count is a string of digits, since it can exceed 64 bits. A field with no value is left out, and every group is there, whatever `--depth` is.
