// These tests run the real main on a simulated machine.
import server/scenarios { CommandResult, run_command }

const two_radios: [u8] = embed "../test/two-radios.txt"

fn with_tool(scene: fn()) { scenarios.run(main, autostart: false, scene) }

test "two radios that always send get nothing through, while the other methods part them"
    with scenarios {
  with_tool(() => {
    result = run_command("--radios 2 --load 0 --rush 100 --retry 1 --slots 118 --chart-from 98")
    expect result == CommandResult { stdout: two_radios.utf8_lossy() }
  })
}

test "the same options repeat a report, and another seed changes it" with scenarios {
  with_tool(() => {
    first = run_command("--slots 300 --seed 7")
    expect run_command("--slots 300 --seed 7") == first
    expect run_command("--slots 300 --seed 8").stdout != first.stdout
  })
}

test "a number that's out of range is refused, with its option's name" with scenarios {
  (option, value) = each(
    ("--slots", "0"),
    ("--radios", "0"),
    ("--radios", "1001"),
    ("--load", "-0.1"),
    ("--load", "1.1"),
    ("--load", "nan"),
    ("--rush", "-1"),
    ("--rush", "101"),
    ("--rush-every", "0"),
    ("--retry", "0"),
    ("--chart-from", "-1"),
    ("--chart-from", "1000000"),
    ("--chart-slots", "0"),
  )

  with_tool(() => {
    result = run_command("{option} {value}")
    expect result.exit_code == 2 and result.stdout == ""
    expect result.stderr.contains(option)
  })
}
