// declutter plan HEAP --recipes FILE
import cli
import io
import ./planning
import ./recipes { Cookbook }
import ./report

// Removes the build output and downloaded packages that can be made again. Each folder in HEAP is
// one team's submission.
type Command =
  | plan(heap: cli.File, Options)  // report what would be removed, and change nothing

data Options {
  recipes: cli.File,  // the JSON file that describes each kind of project
}

Command is cli.Cli
Options is cli.Cli { recipes as "-r --recipes FILE" }

fn plan(path: Path, cookbook: Cookbook) {
  heap = io.Folder.open_to_read(path)
  for team in planning.make_plan(heap, cookbook) { io.write_stdout(report.describe_team(team)) }
}

fn main() -> u8 {
  command = cli.read<Command>("declutter") catch e { return cli.report(e) }
  :plan(heap, options) = command
  cookbook = Cookbook.parse(io.read(options.recipes.path())) catch e {
    return io.report(2, "declutter: can't use the recipes: {e}")
  }

  plan(heap.path(), cookbook) catch e { return io.report(2, "declutter: {e}") }
  0
}
