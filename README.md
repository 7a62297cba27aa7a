# Last Night's Coverage
A command that merges the coverage counts of a regression farm's night and compares them with the night before. It lists the new holes and their likely causes, rolls weighted scores up the hierarchy, and suggests a short set of runs that reaches everything that was reached. A *hole* is a point that no accepted run reached and no exemption excuses.

A report begins like this:

    Night of 2027-02-28: 4 runs, 2 accepted, 1 failed, 1 late
    Compared with 2027-02-27: 5 runs, 5 accepted
    Score 27.78%, was 83.33%.
    Some results are missing, so this may change.

    New holes that lost their only test (1)
      alu/carry  v1  alu_random failed

A point that was reached and is in no model now is reported too, unless it's exempt or has been replaced. A name's old definitions count as *replaced* only if at least as many new definitions of it arrive as old ones go, reached or not. So a build that stops running is noticed, and builds that come to share a definition are reported too.

A *missing run* is one that's unfinished, late, partial, damaged or without a model. A finding is *unconfirmed* in just these cases:
- The point is lost, and a test that reached it has a missing run on the later night, whose model has the point or is itself missing.
- The point is in no model now, and the model of any missing run of the later night is missing.
- The point is new or redefined, and the earlier night has a missing model.

Those come after the other findings, under "Unconfirmed while results are missing", and in the JSON each finding has `is_confirmed`. Only the tests that used to reach a point are considered, so a missing run of some other test might still reach a confirmed hole. If the scheduler's rows for a missing run disagree, a loss is also unconfirmed while any of those rows could have reached the point.

## Running it
    stet build
    export SCHEDULER_URL=http://localhost:8001 RESULTS_URL=http://localhost:8002
    tmp/main --plan plan.json --cache downloads --wait 20m
    tmp/main --night 2027-01-07 --since 2027-01-04 --json

A night is named by the date on which it began, and the default is yesterday. `--wait` gives late runs and uploads time to finish. `--cache` keeps the counts, so that each upload is downloaded once. `--json` adds every point's merged count, and leaves out the warnings about the plan. `--help` has the rest. If SCHEDULER_TOKEN or RESULTS_TOKEN is set, it goes to that server as a bearer token, which needs https unless the server is on this machine.

| Exit code | Meaning |
|-|-|
| 0 | There's no new hole, and nothing is missing |
| 1 | A finding is confirmed: there's a new hole, or a point that was reached is in no model now |
| 2 | An option, a setting or the plan is wrong |
| 3 | No finding is confirmed, but results are missing from one of the nights |
| 4 | There's no report: a server, the cache or the output failed, or the night has no runs |

The plan is optional:

    {
      "weights": {"alu": 3, "alu/carry": 2},
      "exemptions": [{"path": "fpu", "until": "2027-03-31", "reason": "not built yet"}]
    }

A point scores all or nothing, and a group scores the weighted mean of what's directly inside it. The default weight is 1. An exemption leaves the holes at or below its path out of the scores and the new holes, up to and including the night `until`.

## What it asks the servers
Every call is a GET for JSON. A list is `{"items": […], "next": "TOKEN"}`, and goes on at `?page=TOKEN` until `next` is null or absent.

| Server | Path | Answer |
|-|-|-|
| scheduler | /nights/DATE/attempts | A list of `{"run": "r7", "attempt": 1, "test": "alu_random", "seed": 9, "model": "cpu", "status": "passed"}` |
| results | /nights/DATE/uploads | A list of `{"run": "r7", "attempt": 1, "sha256": "HEX"}` |
| results | /models/MODEL | `{"points": {"alu/add": "v1", "alu/carry": "v1"}}` |
| results | /runs/RUN/attempts/N/counts | `{"model": "cpu", "counts": {"alu/carry": 2}}` |

A retry has the same `run` and a higher `attempt`. A status is queued, running, passed or failed, and `seed` is optional and can't be negative. A run's id has to be unique across nights, and it and a model's can't have `.` or `..` as a part between slashes. `sha256` is the checksum of the counts in lower-case hex, and is null or absent while the upload is partial. A model gives each point's definition, which is any text that changes when the point's meaning does.

A run is *accepted* if its last attempt passed, and that attempt's upload is complete, matches its checksum and fits its model. If that attempt is listed as passed with two different tests, seeds or models, and never as failed, the run is damaged, whatever its upload. An absent seed differs from any number. Counts are downloaded only for runs that could be accepted.

## What's proved and what's tested
Proved, whatever the servers list and serve:
- **Runs.** A night has each listed run once, by its last attempt, and only a run that passed is accepted. One whose passed rows disagree is damaged, so no such row contradicts the short set's tests, seeds or models.
- **Uploads.** A run is accepted only if that attempt's upload is listed as complete, with just one checksum, and the counts match that checksum and name the run's model. That holds for cached counts too, and for any order of the list.
- **Counts.** An accepted run adds exactly the counts in its upload, each to the point with that name and its own model's definition, and adds nothing to any other point. A point's total is exactly the sum of those.
- **Models.** Each run's model is listed as missing, or else all of its points are among the night's, and the night knows which they are.
- **Findings.** The report lists every new hole, and every point that was reached and is in no model now, unless it's exempt or replaced. It lists nothing else, and has each once, with the right kind.
- **Confirmation.** A finding is unconfirmed in just the cases above, counting that of rows that disagree. So no loss is confirmed while a test that used to reach the point has a missing run that could have reached it.
- **The plan.** The report is given just the weights and exemptions that were read from the plan file, and none if there's no file.
- **Exemptions.** One covers just the points at or below its path, by whole names, and has no effect after its last night.
- **The short set** has only accepted runs, and they reach every point whose total is above 0.
- **Printing.** Both formats have every finding and whether it's confirmed, the short set, and each run or model that either night lacks. The JSON also has each point's total.
- **Exit codes.** Once the options have been read, 0, 1 and 3 mean that a report on the two collected nights was written. The code is 1 if it has a confirmed finding. Otherwise it's 0 if it has no finding, the earlier night had runs, every run of both nights failed or was accepted, and no model is missing, and 3 if not. A night isn't collected if a call for a list, a model or counts finally fails.

Where the proofs stop, and tests go on:
- They begin at what the four calls in src/farm.stet return. The addresses, paging, retries, reading the lists, and which answers count as a failed call are tested. So are reading the options and the plan, and the default dates.
- They end at the JSON text, and at the rows that are given to the text report's tables. Laying out a table, which heading a confirmed finding is under, that no finding has a second row, and the report's other words are tested.
- That a sound upload is fetched and accepted is proved for each step, and only tested for the whole command. That a sound model is read, that a night has no point but its models', and that a report is given when the servers are well, are only tested.
- Working out the scores from the weights, the causes, that a run whose rows disagree is shown by the first, that the short set has no needless run, `--wait`, and that the cache saves downloads and survives a crash are only tested.
- They say nothing of a run that panics, and they rely on Stet's own libraries, such as those for JSON, SHA-256 and tasks.

The program checks each upload's checksum and names, and the form of each answer and of the plan, as it runs. The tests include a plain model, simulated failures, and the built program against a farm of 3,000 runs a night and against large plans.

The short set isn't always the shortest. Two nights of 5,000 runs, with 790 MB of counts on 50,000 points, took about 10 s and 390 MB of memory.
