// declutter plan HEAP --recipes FILE
import cli
import io
import ./planning { Policy }
import ./recipes { Cookbook }
import ./report { Report }

// Removes the build output and downloaded packages that can be made again. Each folder in HEAP is
// one team's submission.
type Command =
  | plan(heap: cli.File, Options)  // report what would be removed, and change nothing

data Options {
  recipes: cli.File,  // the JSON file that describes each kind of project
  trust_times: Bool,  // go on even if all of a team's files are dated alike, as after cp -r
}

Command is cli.Cli
Options is cli.Cli { recipes as "-r --recipes FILE" }

fn plan(path: Path, policy: Policy) {
  heap = io.Folder.open_to_read(path)
  var summary = Report.new()
  for team in planning.make_plan(heap, io.real_path(path), policy) {
    io.write_stdout(summary.add_team(team))
  }

  io.write_stdout(summary.last_line())
}

fn main() -> u8 {
  command = cli.read<Command>("declutter") catch e { return cli.report(e) }
  :plan(heap, options) = command
  cookbook = Cookbook.parse(io.read(options.recipes.path())) catch e {
    return io.report(2, "declutter: can't use the recipes: {e}")
  }

  policy = Policy { cookbook, trusts_times: options.trust_times, now: Clock.now().seconds() }
  plan(heap.path(), policy) catch e { return io.report(2, "declutter: {e}") }
  0
}
