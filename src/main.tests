// Most tests run the real main on a simulated machine, which this file sets up. Each topic has a
// .tests file of its own. They build their heaps with heaps.tests, and expect the rows in
// rows.tests.
import server/scenarios { CommandResult, run_command, write_file }
import ./heaps

// Runs a scene on a machine that has the program, and these recipes in recipes.json.
pub fn with_recipes(recipes: [u8], scene: fn()) {
  scenarios.run(main, autostart: false, files: [("recipes.json", recipes)], scene)
}

pub fn with_tool(scene: fn()) { with_recipes(heaps.recipes_file, scene) }

fn refusal(reason: Str) -> CommandResult {
  CommandResult { exit_code: 2, stderr: "declutter: {reason}\n" }
}

test "recipes or a heap that can't be used stop the run" with scenarios {
  with_tool(() => {
    write_file("bad.json", `{"recipes": [{}]}`)
    expect run_command("plan heap -r bad.json")
      == refusal(`can't use the recipes: "recipes[0].name": is needed`)
    expect run_command("plan heap -r none.json")
      == refusal(`can't use the recipes: "none.json": no such file or folder`)
    expect run_command("plan heap -r recipes.json") == refusal(`"heap": no such file or folder`)
  })
}
