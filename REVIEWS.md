# Reviews

## 2027-01-09, at 8e9477f
I ran the built program against made-up servers, and tried:
- 2,000 random farms with retries, missing results, plans and histories, against a model written apart from the tests. Counts, scores, findings, causes, chance, short sets and exit codes all agreed.
- Odd plans, slow tests' names, ids, page tokens, counts, seeds, options and time zones.
- Answers that were cut off, compressed, redirected, refused or never sent, and runs that changed during `--wait`.
- A cache that was cut short, reached through a link, or filled by six commands at once with identical uploads.
- Nights of 5,000 to 20,000 runs on 50,000 points, including ones where everything was lost.

### Bugs
**1. A bad night takes minutes if the models were rebuilt under new ids.**
- Input: there are 50,000 points and 40 models, and each model has each point with a chance of one half. The earlier night has 5,000 accepted runs. Run `i` is of the test `t{i / 40 % 2}`, has the seed `i`, is on the model `old{i % 40}`, and reaches 2,000 of that model's points at random. The later night has the same runs with other seeds, on `new{i % 40}`, which has the same points. They all passed, and none is uploaded yet. The only option is `--night`.
- Right: a report in seconds. That's the size of farm that README.md times at about 10 s, and a model needs a new id whenever it changes. With the old ids on the later night, the same input takes 11 to 17 s. With the new ids and every upload there, it takes 9 s.
- Seen: 137 s, with exit code 3. If the later runs all failed instead, it took 171 s, or 76 s with 20 models and one test, 61 s with 25 tests, and 44 s with 125. (Those four shared the machine with other runs.) It's much milder if the models differ only by whole groups of 20 points, at 13 s.

**2. A maintenance page that begins with a byte order mark is blamed on the uploads.**
- Input: two alike nights, with sound uploads. For the later night's counts, the results server answers 200, as `text/html`, with the bytes EF BB BF and then `<!DOCTYPE html><html><body>Down for maintenance</body></html>`. Pages saved on Windows often begin that way.
- Right: no report, and exit code 4, as happens without those three bytes. NOTES.md says that a call has failed if its body is a web page, and that a server that's down never looks like lost coverage.
- Seen: exit code 3, and a report with "Score 0.00%, was 100.00%". Every point is an unconfirmed loss, and every run is "damaged: it doesn't match its checksum". If the page is served for a model, that model is listed as unreadable, also with exit code 3.

### For the owner to decide
These follow README.md and NOTES.md, but could hurt a user. I saw each of them.
1. **A design bug that fails just the runs that reach a point can pass for chance.** A test has 100 new seeds a night, and 9 of them reach `p`. Then 49 fail each night, and the other 51 miss `p`. With `--history 7`, the first night has exit code 5 and "passed with other seeds, so it may be chance", and the next has exit code 0 and "No new holes". Should any failed run of the test rule out chance?
2. **A build can stop unnoticed.** The model `narrow` alone has `p`, and stops running on the night that another model gains its own definition of `p`, which is reached. The old one counts as replaced, and the exit code is 0.
3. **A model that's changed in place hides its new holes.** A point that's added under the same id passes for an old hole, with exit code 0.
4. **`--wait` doesn't see a retry while it waits for counts.** Attempt 1 passed and is listed as complete, but its counts get a 404. After 2 s, attempt 2 passes and is uploaded. `--wait 40s` waits the whole time, and calls the run late.
5. **A run that the scheduler's list leaves out is a confirmed loss,** with "had no run scheduled" and exit code 1, even though the results server lists its upload for that night.
6. **A loss is confirmed while another test's late run could reach it,** as when a test has been renamed or split. The exit code is 1.
7. **One bad run can stop the whole report,** with exit code 4. It's enough to have a status such as `cancelled`, or an upload that's stored cut short on a server that sends no lengths. A redirect, as to a file store, does the same.
8. **A slow run stays in the short set with no reason given,** when only slow tests reached some point. That's the open question in NOTES.md.
