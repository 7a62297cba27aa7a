# Reviews

## 2027-01-09, at 8e9477f
I ran the built program against made-up servers, and tried:
- 2,000 random farms with retries, missing results, plans and histories, against a model written apart from the tests. Counts, scores, findings, causes, chance, short sets and exit codes all agreed.
- Odd plans, slow tests' names, ids, page tokens, counts, seeds, options and time zones.
- Answers that were cut off, compressed, redirected, refused or never sent, and runs that changed during `--wait`.
- A cache that was cut short, reached through a link, or filled by six commands at once with identical uploads.
- Nights of 5,000 to 20,000 runs on 50,000 points, including ones where everything was lost.

### Bugs
**1. A bad night takes minutes if the models were rebuilt under new ids.**
- Input: there are 50,000 points and 40 models, and each model has each point with a chance of one half. The earlier night has 5,000 accepted runs. Run `i` is of the test `t{i / 40 % 2}`, has the seed `i`, is on the model `old{i % 40}`, and reaches 2,000 of that model's points at random. The later night has the same runs with other seeds, on `new{i % 40}`, which has the same points. They all passed, and none is uploaded yet. The only option is `--night`.
- Right: a report in seconds. That's the size of farm that README.md times at about 10 s, and a model needs a new id whenever it changes. With the old ids on the later night, the same input takes 11 to 17 s. With the new ids and every upload there, it takes 9 s.
- Seen: 137 s, with exit code 3. If the later runs all failed instead, it took 171 s, or 76 s with 20 models and one test, 61 s with 25 tests, and 44 s with 125. (Those four shared the machine with other runs.) It's much milder if the models differ only by whole groups of 20 points, at 13 s.

**2. A maintenance page that begins with a byte order mark is blamed on the uploads.**
- Input: two alike nights, with sound uploads. For the later night's counts, the results server answers 200, as `text/html`, with the bytes EF BB BF and then `<!DOCTYPE html><html><body>Down for maintenance</body></html>`. Pages saved on Windows often begin that way.
- Right: no report, and exit code 4, as happens without those three bytes. NOTES.md says that a call has failed if its body is a web page, and that a server that's down never looks like lost coverage.
- Seen: exit code 3, and a report with "Score 0.00%, was 100.00%". Every point is an unconfirmed loss, and every run is "damaged: it doesn't match its checksum". If the page is served for a model, that model is listed as unreadable, also with exit code 3.

### For the owner to decide
These follow README.md and NOTES.md, but could hurt a user. I saw each of them.
1. **A design bug that fails just the runs that reach a point can pass for chance.** A test has 100 new seeds a night, and 9 of them reach `p`. Then 49 fail each night, and the other 51 miss `p`. With `--history 7`, the first night has exit code 5 and "passed with other seeds, so it may be chance", and the next has exit code 0 and "No new holes". Should any failed run of the test rule out chance?
2. **A build can stop unnoticed.** The model `narrow` alone has `p`, and stops running on the night that another model gains its own definition of `p`, which is reached. The old one counts as replaced, and the exit code is 0.
3. **A model that's changed in place hides its new holes.** A point that's added under the same id passes for an old hole, with exit code 0.
4. **`--wait` doesn't see a retry while it waits for counts.** Attempt 1 passed and is listed as complete, but its counts get a 404. After 2 s, attempt 2 passes and is uploaded. `--wait 40s` waits the whole time, and calls the run late.
5. **A run that the scheduler's list leaves out is a confirmed loss,** with "had no run scheduled" and exit code 1, even though the results server lists its upload for that night.
6. **A loss is confirmed while another test's late run could reach it,** as when a test has been renamed or split. The exit code is 1.
7. **One bad run can stop the whole report,** with exit code 4. It's enough to have a status such as `cancelled`, or an upload that's stored cut short on a server that sends no lengths. A redirect, as to a file store, does the same.
8. **A slow run stays in the short set with no reason given,** when only slow tests reached some point. That's the open question in NOTES.md.

## 2027-01-09, a second review, at 1f6695a
The code is as it was above, so those two bugs are still open. I looked where that review didn't, and ran the built program on:
- 1,500 random hierarchies with weights and exemptions, against exact fractions. The scores agreed, but for one that was 65.625000002% and was shown as 65.62%.
- Farms followed night after night with `--history 7`: healthy ones, broken tests, redefined points, rebuilt models and nights with no runs.
- Uploads and models in other formats, cut-off gzip, a body cut inside a character, HTTP/1.0, a 103, Retry-After, https, and addresses with a path or a query.
- Signals, an outage and a failing call during `--wait`, thousands of `--jobs`, a plan from a pipe, and an output that's full, closed or slow.
- 2,000,000 points (7 s, 2.4 GB), and 100 models of 50,000 points with `--history 30` (25 s, 2.2 GB).

### Bugs
**1. One upload in XML stops the whole report, for as long as its night is in the history.**
- Input: the model `m` has `p` and `q`. On the 6th, the test `a` reaches `p` and `b` reaches `q`. On the 7th, `a` is the same and `b` fails. A third run, `odd`, passes that night, but uploads its simulator's own format by mistake: `<?xml version="1.0"?><UCIS><bin name="p" count="1"/></UCIS>`. It's listed with the right checksum of those bytes, and served whole, with a 200 and a length. The command has `--night 2027-01-07`.
- Right: a report in which `odd` is damaged and `q` has lost its only test, with exit code 1. That's what happens if the upload is the CSV `p,1`. Rule 5 in NOTES.md says that the report lists a damaged upload as missing. The exception is for a web page, which this isn't, and the matching checksum shows that the server is well.
- Seen: no report, exit code 4, and "can't get the counts of run odd from the results server: it responded with a web page". With `--history 7` it was the same on the 8th and on the 14th, and the report came back on the 15th. A model in XML stops the report too, where one in CSV is listed as missing.

### For the owner to decide
These follow README.md and NOTES.md, but could hurt a user. I saw each of them. The first four have `--history 7`.
1. **A directed test that breaks passes for chance if it also runs on a second build.** `d` runs on the models A and B with new seeds each night, and both have `p`. It always reaches `p` on A, and never on B. When it stops reaching `p`, that's "Probably chance … reached on 7 nights", with exit code 5, and the next night has exit code 0. Should a miss count only on a model where the test has reached the point?
2. **A healthy farm exits with 1 every night if its random tests get one seed a night.** A rare point that was last reached on the history's oldest night can have no miss on or before it, so it comes back as "Still lost". With 50 tests, each with 10 points that a run reaches one time in ten, all of 20 nights had exit code 1, with 19 to 34 such findings. With two seeds and half the odds, 11 nights did, and with five seeds and a fifth, none.
3. **A model that's rebuilt in the middle of a night makes a week of false alarms.** A random test runs on `c1` and then on the identical `c2`, and one run on `c1` reaches a rare point. From then on it runs on `c2`, which isn't new to it, so it "only ran on other models". That isn't chance, and the exit code is still 1 on the seventh night.
4. **A point that's redefined as its test stops reaching it is shown for one night only.** It was reached every night as v1, and never as v2. The first night has exit code 1, and the next has 0 and "No new holes".
5. **A maintenance answer that isn't HTML is blamed on the uploads,** as in bug 2 of the first review. A 200 for counts with `Down for maintenance`, `{"error":"maintenance"}` or an empty body gives "Score 0.00%, was 100.00%", with every run damaged and exit code 3.
6. **A server's restart ends `--wait`.** With `--wait 2m` and a run still going, 10 s of 503s at the second poll gave exit code 4 after 34 s.
7. **A large seed in the JSON's short set is changed by common readers.** It's a number, so jq 1.6 and Node read 18446744073709551615 as 18446744073709552000, and a script would rerun the wrong seed. Should it be a string, as counts are?

For whoever mends bug 1 of the first review: a milder slowdown needs no new ids and no bad night. I gave one test 10,000 seeds a night on a model of 50,000 points, with about 7,400 lost by chance each night, and ran 20 other models once each. `--history 7` took 29 s if those each had a random half of the points, and 8 s if they had them all.
