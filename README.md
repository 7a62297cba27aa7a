# Last Night's Coverage
A regression farm runs thousands of tests every night, and each run counts how often it reached named situations, which are called *coverage points*. This command merges one night's counts and compares them with the night before. It tells you which points are no longer reached and what probably caused that. It also scores each group of points, and suggests a short set of runs that reaches everything that the whole night reached.

## Try it on the sample farm
The folder sample/ holds two nights of a tiny farm, and any file server can stand in for the farm's servers. With Stet and Python 3 installed, run these commands from the top of the project:

    stet build
    python3 -m http.server 8000 --bind 127.0.0.1 --directory sample > /dev/null 2>&1 &
    sleep 1
    export SCHEDULER_URL=http://127.0.0.1:8000 RESULTS_URL=http://127.0.0.1:8000
    tmp/main --night 2027-01-07

The last one prints this report, and exits with 1 because something was lost:

    Night of 2027-01-07: 3 runs, 2 accepted, 1 failed
    Compared with 2027-01-06: 3 runs, 3 accepted
    Score 75.00%, was 100.00%.

    New holes that lost their only test (1)
      alu/carry  v1  alu_random failed

    Scores
      group    score  reached  holes  exempt
      (all)   75.00%        3      1       0
      alu     50.00%        1      1       0
      fpu    100.00%        2      0       0

    Short set that reaches every point reached (1)
      fpu_mix  seed 40  model cpu  run r6

On the 6th, only the test alu_random reached the point alu/carry. It failed on the 7th, so nothing reaches that point now. One run of fpu_mix is enough to reach the other three. When you've finished, stop the file server with `kill $!`.

The report and this page use a few words in a special way:
- A *model* lists the points that a test was built with. It gives each a *definition*, such as v1, which changes when the point's meaning does.
- A run is *accepted* if it passed and its counts arrived intact. Only accepted runs are counted, and a run that was retried counts once.
- A *hole* is a point that no accepted run reached and no exemption excuses. It's *new* if it was reached on the earlier night, wasn't defined then, or was exempt then.
- A *finding* is a point that the report brings to your attention, such as a new hole. It's *unconfirmed* if a result that's still missing could explain it.

## Run it on your own farm
Set SCHEDULER_URL and RESULTS_URL to the addresses of your scheduler and your results server, which have to answer the calls under [What it asks the servers](#what-it-asks-the-servers). If SCHEDULER_TOKEN or RESULTS_TOKEN is set, it goes to that server as a bearer token, which needs https unless the server is on this machine. Then run this after every night:

    tmp/main --history 7 --plan plan.json --cache downloads --wait 20m

Each of those options can be left out, and `--help` lists them all.
- The report is on the night that began yesterday, and compares it with the one before. `--night 2027-01-07 --since 2027-01-04` chooses another *later night* and *earlier night*. A night is named by the date on which it began.
- `--history 7` reads seven past nights. That keeps a loss in view after its first night, and sets apart the rare points that random tests only missed by *chance*.
- `--plan` names a file of weights, exemptions and slow tests, which is described below.
- `--cache` keeps the counts in a folder, so that each upload is downloaded once.
- `--wait` gives unfinished runs and uploads time to finish, and a server time to restart.
- `--json` prints the report for another program. It adds every point's merged count, and leaves out the warnings about the plan.

The exit code tells a script what was found.

| Exit code | Meaning |
|-|-|
| 0 | There's no finding, and nothing is missing |
| 1 | A confirmed finding isn't chance: there's a new hole or an older loss, or a point that was reached is in no model now |
| 2 | An option, a setting or the plan is wrong |
| 3 | Each finding is unconfirmed or chance, or there's none, but results are missing from one of the nights |
| 4 | There's no report: a server, the cache or the output failed, or the night has no runs |
| 5 | There are findings, all of them are chance, and nothing is missing |

### The plan
A plan is a JSON file like this one:

    {
      "weights": {"alu": 3, "alu/carry": 2},
      "exemptions": [{"path": "fpu", "until": "2027-03-31", "reason": "not built yet"}],
      "slow_tests": ["soak", "boot_linux"]
    }

A point scores all or nothing, and a group scores the weighted mean of what's directly inside it. The default weight is 1. An exemption leaves the holes at or below its path out of the scores and the new holes, up to and including the night `until`.

The short set does without the runs of the `slow_tests`, and uses other accepted runs in their place, even if that makes it longer. But it still reaches every point that was reached, so a slow run stays if it's needed for a point that only slow tests reached. A name has to match a test's whole name exactly, and covers all of its seeds and models. A repeated name counts once. A slow test's runs are downloaded and counted like any others, so the list never changes a count, a score, a finding or the exit code. If the later night has no run of a listed test, accepted or not, the name is probably misspelled, and the text report lists it under "Slow tests that had no run".

## What's proved and what's tested
Stet's prover checks the following for every input, whatever the servers list and serve. [The rules in detail](#the-rules-in-detail) says just what "replaced", "unconfirmed" and "chance" mean.
- **Runs.** A night has each listed run once, by its last attempt in the list that was read last, and only a run that passed is accepted. After a wait, the report is on the last reading of the later night. A run is never accepted if that attempt is listed as passed with two different tests, seeds or models.
- **Uploads.** A run is accepted only if that attempt's upload is listed as complete, with just one checksum, and the counts match that checksum and name the run's model. That holds for cached counts too, for those that `--wait` kept from an earlier round, and for any order of the list.
- **Counts.** An accepted run adds exactly the counts in its upload, each to the point with that name and its own model's definition, and adds nothing to any other point. A point's total is exactly the sum of those.
- **Models.** Each run's model is either listed as missing, or has all of its points among the night's.
- **Findings.** The report lists every new hole, and every point that was reached and is in no model now, unless it's exempt or replaced. With a history it still lists all of those points, and also each older loss that isn't chance. It lists nothing else. Each finding is there once, with the right kind. A loss has the last night that reached it, and the number of nights that did.
- **The history** has just the dates that were asked for. Each is collected like any other night, and keeps all of its counts of the points that the later night didn't reach. The later night's counts, scores and short set are worked out from that night and the plan alone.
- **Chance.** Given its causes, a loss is chance just when the three conditions hold, and never without `--history`. Finding the causes is only tested.
- **Confirmation.** A finding is unconfirmed in just the cases that the rules below give. So no loss is confirmed while a test that reached the point on any night that was read has a missing run that could have reached it.
- **The plan.** The report is given just the weights, exemptions and slow tests that were read from the plan file, and none if there's no file.
- **Exemptions.** One covers just the points at or below its path, by whole names, and excuses nothing after its last night.
- **The short set** has only accepted runs, and they reach every point whose total is above 0. Each of them reaches a point that no other in the set does.
- **Slow tests.** A slow test's run is in the short set only if it's the set's one run to reach some point that only slow tests reached. Calling a test slow changes no finding, no exit code, and none of the later night's counts or scores.
- **Printing.** Both formats have every finding and whether it's confirmed, the short set, and each run or model that any night lacks. Both say whether a confirmed finding is chance. The JSON also has each point's total, and with a history, every finding's `is_chance` and each loss's nights.
- **Exit codes.** Once the options have been read, 0, 1, 3 and 5 mean that a report on the collected nights was written. A reading of a night isn't used if one of its calls for a list, a model or counts finally fails. The code is the first of these that fits:
  - 1, if a confirmed finding isn't chance.
  - 3, if any night has a missing run or model, or the earlier night had no runs.
  - 0, if there's no finding.
  - 5, and then every finding is chance.

The proofs stop at these places, and tests go on from there:
- The proofs begin at what the four calls in src/farm.stet return. The addresses, paging, retries, reading the lists, which answers count as a failed call, and which failures `--wait` sits out are tested. So are reading the options and the plan, and the default dates. Telling a web page from an upload is part of those calls, so it's only tested that no upload that matches its checksum stops the report.
- They end at the JSON text, and at the rows that are given to the text report's tables. Laying out a table, which heading a confirmed finding that isn't chance is under, that no finding has a second row, and the report's other words are tested.
- That a sound upload is fetched and accepted is proved for each step, and only tested for the whole command. That a sound model is read, that a night has no point but its models', and that a report is given when the servers are well, are only tested.
- No score is proved right. Working out the scores from the weights and exemptions, printing them in either format, and that slow tests leave the earlier nights' scores alone are only tested.
- These are only tested too: the causes, the warnings about the plan, when `--wait` asks again and when it stops, that it keeps each upload that has arrived, that the short set lists no run twice, that a run whose rows disagree is shown by the first, and that the cache saves downloads and survives a crash.
- The proofs say nothing of a run that panics, and they rely on Stet's own libraries, such as those for JSON, SHA-256 and tasks.

The program checks each upload's checksum and names, and the form of each answer and of the plan, as it runs. The tests include plain models, simulated failures, and the built program against farms of 3,000 runs a night, with and without a history, against large plans, and on bad nights with many models. One of them runs the example on this page. To check all of this yourself, run `stet prove --thorough` and then `stet test --thorough --scripts`.

## Limits
Telling a real loss from chance is a guess, and it can go wrong either way:
- With `--history`, a real loss of a rare point can pass for chance, and is then shown for one night only. That's so if its test also runs on a build where it never reached the point, or if a bug fails just the seeds that would reach it.
- Random tests with one seed a night give false "Still lost" findings. In a trial, five seeds a night gave none.
- A model that's rebuilt in the middle of a night can give a week of false "Still lost" findings.

Some losses drop out of view, or are judged on less than you might expect:
- A loss that's older than the history is forgotten. Without `--history`, a loss is reported only once.
- A redefined point that isn't reached is shown for one night only.
- A build that stops running goes unnoticed if other builds bring new definitions of its points at the same time. On the other hand, builds that come to share a definition are reported.
- Only the tests that used to reach a point are considered, so a missing run of some other test might still reach a confirmed hole.

A server's trouble isn't always told from a bad file:
- A model has no checksum, so one in XML passes for a web page.
- A server that answers 200 with something other than a web page, such as plain text or a JSON error, makes the run damaged or the model unreadable. But a body that has no length and isn't whole JSON is taken for a dropped connection.

The output has two limits of its own:
- The short set isn't always the shortest.
- A seed in the JSON is a number, and some readers round a large one.

## The rules in detail

### Points that are in no model now
A point that was reached and is in no model now is reported, unless it's exempt or has been replaced. A name's old definitions count as *replaced* only if at least as many new definitions of it arrive as old ones go, reached or not. That's how a build that stops running is noticed.

### Unconfirmed findings
A *missing run* is one that's unfinished, late, partial, damaged or without a model. A finding is *unconfirmed* in just these cases:
- The point is lost, and a test that reached it (on any night of the history, if there is one) has a missing run on the later night, whose model has the point or is itself missing.
- The point is in no model now, and the model of any missing run of the later night is missing.
- The point is new or redefined, and the earlier night has a missing model.

Those are listed under "Unconfirmed while results are missing", and in the JSON each finding has `is_confirmed`. If the scheduler's rows for a missing run disagree, a loss is also unconfirmed while any of those rows could have reached the point.

### Older losses and chance
Random tests get new seeds each night, so rare points come and go. And a comparison of two nights reports a real loss only once. `--history N` deals with both. It reads the N dates that end with the earlier night, for N from 1 to 30, and never changes the later night's counts, scores or short set.

An *older loss* is a point that was reached in the history, but on neither the earlier night nor the later one. It's judged as if `--since` had named the last night that reached it. Unless it's chance, it's a finding, and takes the place of any other finding about that point, such as an expired exemption.

A lost point, but never one that's in no model now, is *chance* just when all three of these hold:
- Averaged over the nights that reached it, fewer than 10 accepted runs a night did so.
- Each test that reached it in the history also missed it there, on or before the last night when that test reached it. A miss is an accepted run whose model has the point, and that didn't reach it.
- Every one of its causes is "passed with other seeds".

Confirmed older losses go under "Still lost", and confirmed findings that are chance go last, under "Probably chance". An unconfirmed row ends with "probably chance" if it is.

    Still lost (1)
      alu/carry  v1  d failed  reached on 1 night, last on 2027-01-01

With `--history`, each finding in the JSON has `is_chance`, and each lost or dropped point has `last_reached` and `nights_reached`. The list `history` has the nights before the earlier one, latest first, each shaped like `since`. Results that are missing from any night make the report incomplete, and so does an earlier night with no runs. But a date before the earlier night that has no runs isn't missing anything.

### Waiting
`--wait` gives the later night's runs and uploads time to finish, counted from the command's start. It asks every 30 s, and the report follows that night's lists as they were last read, so a retry during the wait is seen. It also outlasts a server's restart. While there's time left, a call that gets no answer, or one such as a 503, is noted on standard error and made again, whichever night it's for. If it still fails when the time is up, there's no report. Other failures, such as a 403, end the command at once.

## What it asks the servers
Every call is a GET for JSON. A list is `{"items": […], "next": "TOKEN"}`, and goes on at `?page=TOKEN` until `next` is null or absent.

| Server | Path | Answer |
|-|-|-|
| scheduler | /nights/DATE/attempts | A list of `{"run": "r7", "attempt": 1, "test": "alu_random", "seed": 9, "model": "cpu", "status": "passed"}` |
| results | /nights/DATE/uploads | A list of `{"run": "r7", "attempt": 1, "sha256": "HEX"}` |
| results | /models/MODEL | `{"points": {"alu/add": "v1", "alu/carry": "v1"}}` |
| results | /runs/RUN/attempts/N/counts | `{"model": "cpu", "counts": {"alu/carry": 2}}` |

A retry has the same `run` and a higher `attempt`. A status is queued, running, passed or failed, and `seed` is optional and can't be negative. A run's id has to be unique across nights, and it and a model's can't have `.` or `..` as a part between slashes. `sha256` is the checksum of the counts in lower-case hex, and is null or absent while the upload is partial. A model gives each point's definition, which is any text that changes when the point's meaning does. One row of a list that has the wrong form, such as a negative seed or an upper-case checksum, means no report at all.

A run is *accepted* if its last attempt passed, and that attempt's upload is complete, matches its checksum and fits its model. If that attempt is listed as passed with two different tests, seeds or models, and never as failed, the run is damaged, whatever its upload. An absent seed differs from any number. Counts are downloaded only for runs that could be accepted.

Bytes that match the listed checksum are that run's upload, whatever they look like, and whether or not they come with a length. If they aren't sound counts, the run is damaged and the report goes on. Any other body is a *web page* if it begins with `<`, after any UTF-8 byte order marks and white space. A web page means that the server is in trouble, so there's no report.

## Time and memory
These times are for the nightly command above, and a farm on the same machine with 5,000 runs and 390 MB of counts a night, on 50,000 points (`test/long_history.py 5000 2000 7`). On a usual night, the cache lacks only the later night.

| History | Empty cache | Full cache | Memory | Size of the cache |
|-|-|-|-|-|
| `--history 7` | 26 s | 14 s | 610 MB | 3 GB |
| `--history 30` | 113 s | 58 s | 910 MB | 12 GB |

Memory grows if the later night reaches little, since an older night's counts are kept for just the points that the later night didn't reach.

Two nights of 5,000 runs, with 790 MB of counts on 50,000 points, took about 10 s and 390 MB of memory. A night that loses all of those points takes about 5 s, whether or not its 40 models have new ids (`slow/bad_night.sh`).
