// These tests run the real main on a simulated machine.
import server/scenarios { run_command }

fn with_tool(scene: fn()) { scenarios.run(main, autostart: false, scene) }

test "two radios that always send get nothing through" with scenarios {
  with_tool(() => {
    result = run_command("--radios 2 --load 0 --rush 100 --retry 1 --slots 110")
    expect result.exit_code == 0 and result.stderr == ""
    expect result.stdout.starts_with("""
      2 radios, 110 slots.
      A trickle of 0 messages a slot, and a rush at 100% of the radios every 1,000 slots.
      Every method faced the same 2 messages.

      Method          Work done             Delivered  Backlog  Mean wait
      Fixed 1 in 1    ░░░░░░░░░░░░░░░░░░░░          0        2       10.0
      """)
  })
}

test "the same options repeat a report, and another seed changes it" with scenarios {
  with_tool(() => {
    first = run_command("--slots 300 --seed 7")
    expect run_command("--slots 300 --seed 7") == first
    expect run_command("--slots 300 --seed 8").stdout != first.stdout
  })
}

test "a number that's out of range is refused, with its option's name" with scenarios {
  (option, value) = each(
    ("--slots", "0"),
    ("--radios", "0"),
    ("--radios", "1001"),
    ("--load", "-0.1"),
    ("--load", "1.1"),
    ("--load", "nan"),
    ("--rush", "-1"),
    ("--rush", "101"),
    ("--rush-every", "0"),
    ("--retry", "0"),
  )

  with_tool(() => {
    result = run_command("{option} {value}")
    expect result.exit_code == 2 and result.stdout == ""
    expect result.stderr.contains(option)
  })
}
