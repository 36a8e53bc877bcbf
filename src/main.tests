// How the relay starts, stops and outlives a failed update. The other scenes are in scenes/, with a
// file for each subject.
import sim
import server/scenarios { checkpoint, send_sigterm }
import ./scenes/helpers {
  attach, dial_at, dial_cities, expect_shown, expect_text_passes, five_cities, full_report,
  key_option, numbered, send, the_key, triangle, usual_options, wait_until, with_relay,
}

test "a key file that is bad or missing stops the start, and isn't quoted" with scenarios {
  contents: [u8] = each("short", "", "{the_key} {the_key}", concat([the_key, [0xff]]))
  name = each("key.txt", "other.txt")
  files: List<(Str, [u8])> = [("backbone.txt", five_cities), (name, contents)]
  scenarios.run(main, autostart: false, files: files, () => {
    ended = scenarios.run_command((usual_options + key_option).join(" "))
    expect ended.exit_code == 1 and ended.stdout == ""
    expect ended.stderr.contains("key")
    expect not ended.stderr.contains("short") and not ended.stderr.contains("night-shift")
  })
}

test "a shutdown doesn't wait for an idle caller" with scenarios {
  with_relay(() => {
    attach("ann", "A")
    since = checkpoint()
    send_sigterm()
    expect since.exit_codes() == [0]
    expect checkpoint().at - since.at < 1000
  })
}

test "a shutdown doesn't wait for a caller that is held back" with scenarios {
  with_relay(() => {
    expect dial_cities("A", "B", 1) == "connected B1 1 direct\n"
    expect send("A1", numbered(120, 1000)) == ""
    since = checkpoint()
    send_sigterm()
    expect since.exit_codes() == [0]
    expect checkpoint().at - since.at <= 4000
  })
}

// The first reading from this time on panics. An update reads the clock, so this can fail one.
shared type FaultyClock { panics_at: MonotonicTime }

FaultyClock is Clock {
  forward now, monotonic_micros

  fn monotonic(self) -> MonotonicTime {
    now = Clock.monotonic()
    if now >= @panics_at and sim.panic_count() == 0 { panic("the clock broke") }
    now
  }
}

fn main_whose_second_update_panics() -> u8 {
  with Clock = FaultyClock { panics_at: Clock.monotonic() + 20s } { main() }
}

test "an update that panics is logged and dropped, and sessions and later updates go on"
    with scenarios {
  sim.allow_panics(1)
  with_relay(triangle, program: main_whose_second_update_panics, () => {
    expect dial_at(1s, "A", "B", [1]) == ["connected B1 1 direct\n"]
    expect dial_at(12s, "A", "B", [2, 3, 4]).all(told => told.ends_with(" direct\n"))
    expect dial_at(15s, "A", "B", [5]) == ["connected B5 5 via C\n"]
    (since, before) = (checkpoint(), full_report())

    wait_until(21s)
    expect_shown("link A/B", "busy=4 reserve=0 load=0.90 recent_load=0.90")
    expect since.was_logged("the reserves weren't updated") and since.exit_codes().is_empty()
    expect full_report() == before
    for pair in 1..=5 { expect_text_passes("A{pair}", "B{pair}") }

    wait_until(31s)
    expect_shown("link A/B", "busy=4 reserve=1 load=3.27 recent_load=3.27")
  })
}
