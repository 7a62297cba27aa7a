// Scenes for --cache.
import tasks
import server/scenarios { Peers, checkpoint, run_command, write_file }
import ../fake_farm { FakeFarm }
import ../main { with_farm }
import ./sample_farms { add_two_nights, report_of_two_nights }

with scenarios
with Peers = FakeFarm {}

// Runs the command with a cache, and returns how many runs' counts it downloaded.
fn downloads_with_cache() -> Int {
  since = checkpoint()
  cached = run_command("--cache kept")
  downloads = since.outgoing_calls("GET /runs").size
  expect cached == run_command("")
  downloads
}

test "with a cache, only counts that are new or damaged on disk are downloaded" {
  with_farm(() => {
    add_two_nights()
    expect downloads_with_cache() == 7
    expect downloads_with_cache() == 0

    Peers.finish()
    expect downloads_with_cache() == 1

    write_file("kept/2027-02-27/{Peers.entries[0].checksum()}.json", `{"model":"cpu","counts":{}}`)
    expect downloads_with_cache() == 1
    expect downloads_with_cache() == 0
  })
}

test "a kill, a power loss or a failing disk doesn't spoil the next report" {
  with_farm(() => {
    add_two_nights()
    _ = simulate(() => run_command("--cache kept"))
    expect run_command("--cache kept").stdout == report_of_two_nights
  })
}

test "two commands can fill one cache at once" {
  with_farm(() => {
    add_two_nights()
    results = simulate(only: [], () => tasks.map_index(2, _ => run_command("--cache kept")))
    expect results.all(result => result.stdout == report_of_two_nights)
  })
}

test "a cache that can't be used is reported" {
  with_farm(() => {
    add_two_nights()
    write_file("kept", "a file")
    result = run_command("--cache kept")
    expect result.exit_code == 4 and result.stderr.starts_with("coverage: can't use the cache: ")
  })
}
