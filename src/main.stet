// declutter plan|strip HEAP --recipes FILE
import cli
import io
import system
import ./leftovers
import ./places { name_of }
import ./planning { Policy }
import ./recipes { Cookbook }
import ./removal
import ./report { Report }
import ./selection { NoSuchTeam, Selection }

// Removes the build output and downloaded packages that can be made again. Each folder in HEAP is
// one team's submission.
type Command =
  | plan(heap: cli.File, Options)   // report what would be removed, and change nothing
  | strip(heap: cli.File, Options)  // remove it, and report what was done

data Options {
  recipes: cli.File,  // the JSON file that describes each kind of project
  trust_times: Bool,  // go on even if a team's files seem to have lost their times, as after cp -r
  // only this team, by its folder's name in HEAP
  teams: List<cli.AnyText>,
}

Command is cli.Cli
Options is cli.Cli { recipes as "-r --recipes FILE", teams as "--team NAME" }

type Failure = bad_recipes(Text) | heap_in_use | lost_report(Text)

spec fn is_planned_to_go(path: Str) -> Bool {
  any planning.make_plan returned teams {
    any team in teams { team.would_lose(path) }
  }
}

// Only a folder that the plan found removable is renamed.
claim before io.Folder.rename_new(_, from, _) { is_planned_to_go(from) }

// What's erased has a leftover's name. This run renamed it, or else the plan found it removable.
claim before io.Folder.remove_tree(_, path) {
  leftovers.has_prefix(name_of(path))
    and (io.Folder.rename_new(to: path) returned _ or is_planned_to_go(path))
}

// All else that's made or removed has a ticket's name.
claim before io.Folder.create_new(_, path, _) { leftovers.has_prefix(path) and not path.has('/') }
claim before io.Folder.remove(_, path) { leftovers.has_prefix(path) }

// A ticket goes once its folder has been erased, or if the plan has no folder with its name.
claim before io.Folder.remove(_, ticket) {
  (any io.Folder.remove_tree(_, path) returned _ { name_of(path) == ticket })
    or any planning.make_plan returned teams { removal.is_stale(ticket, teams) }
}

// Only strip_team touches a team's folders, so nothing gets round its second look.
claim never uses io.Folder.rename_new except [removal.strip_team]
claim never uses io.Folder.remove_tree except [removal.strip_team]

claim never uses files except [
  files.read,
  io.Folder.open_to_edit,
  io.Folder.lock,
  io.Folder.create_new,
  io.File.close,
  io.Folder.rename_new,
  io.Folder.remove_tree,
  io.Folder.remove,
  io.Folder.sync,
  io.Folder.sync_tree,
]

fn read_policy(options: Options) -> Policy {
  cookbook = Cookbook.parse(io.read(options.recipes.path())) catch e {
    fail Failure.bad_recipes("{e}")
  }

  selection = Selection { names: options.teams.map(name => name.text()) }
  Policy { cookbook, trusts_times: options.trust_times, now: Clock.now().seconds(), selection }
}

fn lock(heap: io.Folder, shared: Bool) -> io.Lock {
  heap.lock(0s, shared) catch io.Error { reason: :busy, .. } { fail Failure.heap_in_use }
}

fn print(text: Str) {
  io.write_stdout(text) catch e { fail Failure.lost_report("{e}") }
}

fn plan(path: Path, options: Options) -> u8 {
  // A plan changes nothing.
  claim never uses files except [files.read, io.Folder.lock]
  claim before print(_) { options.names_teams() }

  policy = read_policy(options)
  heap = io.Folder.open_to_read(path)
  _lock = lock(heap, shared: true)

  var summary = Report.new(:planned)
  for team in planning.make_plan(heap, io.real_path(path), policy) {
    if policy.selection.has(team.name) { print(summary.add_team(team, Map())) }
  }

  print(summary.last_line())
  0
}

spec fn Options.named(self) -> Selection { Selection { names: @teams.map(name => name.text()) } }

// Each name was found to be a folder's at the top of the heap.
spec fn Options.names_teams(self) -> Bool {
  any io.Folder.list(_, path) returned top { path == "" and @named().is_among(top) }
}

// Each team is reported as soon as it's done, so a run that's cut short still says what it removed.
fn strip(path: Path, options: Options) -> u8 {
  // If teams are named, no other team's folder is renamed or erased.
  claim before io.Folder.rename_new(_, from, _) { options.named().covers(from) }
  claim before io.Folder.remove_tree(_, erased) {
    options.named().covers(erased) or io.Folder.rename_new(to: erased) returned _
  }

  // If a name isn't a team's, nothing is changed and no report is printed.
  claim before io.Folder.create_new(_, _, _) { options.names_teams() }
  claim before io.Folder.rename_new(_, _, _) { options.names_teams() }
  claim before io.Folder.remove_tree(_, _) { options.names_teams() }
  claim before io.Folder.remove(_, _) { options.names_teams() }
  claim before print(_) { options.names_teams() }

  policy = read_policy(options)
  heap = io.Folder.open_to_edit(path)
  _lock = lock(heap, shared: false)

  teams = planning.make_plan(heap, io.real_path(path), policy)
  prove policy.selection == options.named()
  prove options.names_teams()
  removal.drop_stale_tickets(heap, teams)

  var summary = Report.new(:done)
  for team in teams {
    if not policy.selection.has(team.name) { continue }
    prove every lost: Text {
      if team.would_lose(lost) { options.named().covers(lost) }
    }

    print(summary.add_team(team, removal.strip_team(heap, team, policy.cookbook)))
  }

  print(summary.last_line())
  if summary.has_setbacks() { 1 } else { 0 }
}

fn complain(exit_code: u8, message: Str) -> u8 {
  io.report(exit_code, "declutter: {system.unquoted_line(message)}")
}

fn run(command: Command) -> u8 {
  match command {
    :plan(heap, options) => plan(heap.path(), options)
    :strip(heap, options) => strip(heap.path(), options)
  }
}

fn main() -> u8 {
  command = cli.read<Command>("declutter") catch e { return cli.report(e) }
  run(command) catch e {
    match e {
      Failure(:bad_recipes(reason)) => complain(2, "can't use the recipes: {reason}")
      Failure(:heap_in_use) => complain(2, "another run is using the heap")
      Failure(:lost_report(reason)) =>
        complain(1, "stopped, since the report can't be written: {reason}")
      NoSuchTeam { name } => complain(2, "no team is called {name}")
      io.Error(reason) => complain(2, "{reason}")
    }
  }
}
