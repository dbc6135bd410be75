// These tests run the real main on a simulated machine.
import server/scenarios { CommandResult, run_command }

fn with_tool(scene: fn()) { scenarios.run(main, autostart: false, scene) }

test "it prints the signals" with scenarios {
  with_tool(() => {
    expect run_command("1575.42:0.01 1227.60:2mm").stdout == "1575.42 MHz\n1227.6 MHz\n"
  })
}

test "a bad signal is named, and nothing else is printed" with scenarios {
  with_tool(() => {
    expect run_command("1575.42:0.01 1227.6") == CommandResult {
      exit_code: 2,
      stderr: "carriers: \"1227.6\": expected MHZ:NOISE, such as 1575.42:0.01 or 1575.42:2mm\n",
    }
  })
}
