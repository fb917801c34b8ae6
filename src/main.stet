// declutter --recipes FILE
import cli
import io
import ./recipes { Cookbook }

// Removes the build output and downloaded packages that can be made again.
data Options {
  recipes: cli.File,  // the JSON file that describes each kind of project
}

Options is cli.Cli { recipes as "-r --recipes FILE" }

fn main() -> u8 {
  options = cli.read<Options>("declutter") catch e { return cli.report(e) }
  cookbook = Cookbook.parse(io.read(options.recipes.path())) catch e {
    return io.report(2, "declutter: can't use the recipes: {e}")
  }

  Console.print(cookbook.recipes.size.with_noun("recipe", "recipes"))
  0
}
