// These tests run the real main on a simulated machine.
import server/scenarios { CommandResult, run_command }

test "an index's chunks are counted" with scenarios {
  text = "file,kind,start,end,base,calibration\ns,snapshot,0,1,,\n"
  scenarios.run(main, autostart: false, files: [("index.csv", text)], () => {
    expect run_command("index.csv") == CommandResult { stdout: "1 chunk\n" }
  })
}
