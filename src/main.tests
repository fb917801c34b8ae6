// These tests run the real main on a simulated machine.
import server/scenarios { CommandResult, run_command }

fn refusal(reason: Str) -> CommandResult {
  CommandResult { exit_code: 2, stderr: "declutter: can't use the recipes: {reason}\n" }
}

test "recipes that can't be used stop the run" with scenarios {
  scenarios.run(main, autostart: false, files: [("bad.json", `{"recipes": [{}]}`)], () => {
    expect run_command("-r bad.json") == refusal(`"recipes[0].name": is needed`)
    expect run_command("-r none.json") == refusal(`"none.json": no such file or folder`)
  })
}
