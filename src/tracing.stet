// Finds the folders that have to stay for a demo, or because something that stays leads into them.
// A folder that's saved in this way has links of its own, so it's searched in turn.
import io
import ./atlas { Atlas, Crossing, Spot, Trail }
import ./demos
import ./doubts { Doubt, Hold }
import ./mentions
import ./places { is_above, is_within, name_of, parent_of, team_of }
import ./reading { Mentions, implied_endings, read_mentions }
import ./sieve { PathIndex, Root }
import ./spellings

// `reasons` has the first that was found for each folder. Each hold comes with the folder that it
// covers, which is a team's or else the whole heap.
pub data Findings { reasons: Map<Text, Doubt> = Map(), holds: List<(Text, Hold)> = [] }

pub spec fn Findings.hold_up(self, team: Str) -> Bool {
  any entry in @holds { entry.0 == "" or entry.0 == team }
}

// They give a reason to keep this folder of the team's.
pub spec fn Findings.keep(self, team: Str, path: Str) -> Bool {
  @reasons.has(path) or @hold_up(team)
}

// The path has a reason of its own to stay, or it's in a folder that's on hold.
pub spec fn Findings.spare(self, path: Str) -> Bool {
  @reasons.has(path) or any entry in @holds { is_within(entry.0, path) }
}

// There's a hold on the team that has this file or folder, or on the whole heap.
spec fn Findings.hold_team_of(self, spot: Spot) -> Bool {
  folder = if spot.kind is :folder { spot.path[..] } else { parent_of(spot.path) }
  @hold_up(team_of(folder))
}

spec fn Findings.hold_team_with(self, list: Str) -> Bool {
  @hold_team_of(Spot { path: list, kind: :file })
}

// Something couldn't be read: a folder, a symbolic link, a demo list or another file.
spec fn has_read_failed() -> Bool {
  Atlas.follow failed _
    or Atlas.children failed _
    or PathIndex.plausible failed _
    or Atlas.reaches failed _
    or io.Folder.read failed _
    or read_mentions failed _
}

spec fn Tracer.has_held_if_unread(self) -> Bool { not has_read_failed() or @findings.hold_up("") }

// Something in a demo, and the folder that it appears to be in, which for a link's target may be
// the link's. What's inside a link to a folder is a part once more for that `crossing`, which its
// paths may go back up if it's for a browser. A part has one at most, so a circle of links ends.
data Part { spot: Spot, folder: Text, crossing: Crossing? = none, is_for_browser: Bool = false }

type Tracer {
  atlas: Atlas,
  candidates: Set<Text>,
  removable: Set<Text>,  // the candidates that would go, if nothing led into them
  saved: Set<Text> = Set(),
  to_search: List<Spot> = [],
  to_show: List<Part> = [],  // the parts of the current demo that haven't been looked at
  shown: Set<Part> = Set(),
  linked_roots: Set<(Text, Text, Root)> = Set(),  // tried for a linked file, in its team
  findings: Findings = Findings {},
}
  claim every path in @removable { @candidates.has(path) }
  claim every path in @removable { @saved.has(path) == @findings.spare(path) }
  claim every entry in @findings.holds { not entry.0.has('/') }
  claim every part in @shown {
    not @removable.has(part.spot.path) or @saved.has(part.spot.path)
  }
  claim every method { @has_kept_up(old self) }
  claim every method { @has_saved_trails() }

spec fn Tracer.has_not_lost(self, before: Tracer) -> Bool {
  identical(@candidates, before.candidates)
    and identical(@removable, before.removable)
    and (every path in before.saved { @saved.has(path) })
    and (every entry in before.findings.holds { @findings.holds.has(entry) })
    and (every part in before.shown { @shown.has(part) })
}

// Nothing that was found is forgotten, and each folder that has been saved since is to be searched.
spec fn Tracer.has_kept_up(self, before: Tracer) -> Bool {
  @has_not_lost(before)
    and (every part in before.to_show { @will_show(part) })
    and (every spot in before.to_search { @to_search.has(spot) })
    and every path in @saved {
      before.saved.has(path) or @to_search.has(Spot { path, kind: :folder })
    }
}

// It's part of a demo, whether or not it has been looked at yet.
spec fn Tracer.will_show(self, part: Part) -> Bool { @to_show.has(part) or @shown.has(part) }

// If the trail leads to something, that's part of a demo.
spec fn Tracer.will_show_end(self, trail: Trail) -> Bool {
  if trail.end is some(end) {
    @will_show(Part { spot: end, folder: parent_of(end.path) })
  } else {
    true
  }
}

spec fn Tracer.has_saved_trails(self) -> Bool {
  (every Atlas.follow returned trail { @has_saved(trail.passed) }) and @has_saved_blocked_paths()
}

spec fn Tracer.has_saved_blocked_paths(self) -> Bool {
  every Atlas.follow failed blocked {
    @has_saved(blocked.passed)
      and @findings.hold_team_of(Spot { path: blocked.folder, kind: :folder })
  }
}

spec fn Tracer.has_saved(self, paths: [Text]) -> Bool {
  every path in paths {
    if @removable.has(path) { @saved.has(path) }
  }
}

fn Tracer.would_go(self, path: Str) -> Bool { @removable.has(path) and not @saved.has(path) }

fn Tracer.keep(edit self, path: Str, take reason: Doubt) {
  claim not @would_go(path)

  if not @candidates.has(path) or @findings.reasons.has(path) { return }
  @findings.reasons[path] = reason
  if @removable.has(path) { save(path, edit @saved, edit @to_search) }
}

fn save(candidate: Str, edit saved: Set<Text>, edit to_search: List<Spot>) {
  if saved.add(candidate) { to_search.push(Spot { path: candidate, kind: :folder }) }
}

// Keeps everything of the team that has this file or folder.
fn Tracer.hold(edit self, spot: Spot, take hold: Hold) {
  claim @findings.hold_team_of(spot)

  scope = team_of(if spot.kind is :folder { spot.path[..] } else { parent_of(spot.path) })
  spec before = @findings
  @findings.holds.push((scope, hold))
  prove every path in @removable {
    @findings.spare(path) == (before.spare(path) or is_within(scope, path))
  }

  held = @removable.filter(path => is_within(scope, path))
  for candidate in held {
    invariant every path: Text {
      @saved.has(path) == ((old @saved).has(path) or (held.has(path) and not _rest.has(path)))
    }

    save(candidate, edit @saved, edit @to_search)
  }
}

fn Tracer.hold_unreadable(edit self, spot: Spot, error: io.Error) {
  claim @findings.hold_team_of(spot)

  @hold(spot, :unreadable(spot.path, error.reason))
}

// A part of a demo that can't be read may lead into any team's folders.
fn Tracer.hold_heap(edit self, part: Str, error: io.Error) {
  claim @findings.hold_up("")

  @hold(Spot { path: "", kind: :folder }, :unreadable(part, error.reason))
}

fn Tracer.keep_all(edit self, passed: [Text], reason: Doubt) {
  claim @has_saved(passed)

  for path in passed {
    // A folder that stays anyway isn't said to be kept by its own links.
    is_own_link = reason is :linked(source) and is_within(path, source)
    if not is_own_link or @would_go(path) { @keep(path, reason) }
  }
}

// Follows a path, and keeps all that it goes through. If it's blocked, the way that it came may be
// another team's, and so may the folder that blocked it, so the caller's hold isn't enough.
fn Tracer.follow(edit self, from: Str, target: Str, reason: Doubt) -> Trail {
  claim Atlas.follow(from: from, target: target) called
  claim fails == Atlas.follow failed _
  claim if succeeds { Atlas.follow(from: from, target: target) returned _ }
  claim every Atlas.follow returned trail { succeeds and trail == result }
  claim if fails and reason is :demo(_) { @findings.hold_up("") }

  trail = @atlas.follow(from, target) catch blocked {
    @keep_all(blocked.passed, reason)
    if reason is :demo(_) {
      @hold_heap(blocked.folder, blocked.error)
    } else {
      @hold_unreadable(Spot { path: blocked.folder, kind: :folder }, blocked.error)
    }

    fail blocked.error
  }

  @keep_all(trail.passed, reason)
  trail
}

// Returns the folders that a path in a file may be relative to, if it isn't to the file's own. A
// site's root, or where a script is run from, can be any folder above it in the submission.
fn possible_roots(folder: Str) -> List<Str> {
  claim result.has(folder)
  claim every root: Text {
    if root != "" and is_above(root, folder) { result.has(root) }
  }

  places.ancestry(folder).filter(root => not root.is_empty() or folder.is_empty())
}

// It was followed from its page's folder, and if it starts with a slash, from each one above that.
spec fn was_followed(link: Str, folder: Str) -> Bool {
  every root: Text {
    if root == folder or (link.starts_with("/") and root != "" and is_above(root, folder)) {
      Atlas.follow(from: root, target: "./" + link) called
    }
  }
}

// A hold only covers one team, so a link that can't be followed mustn't end the search.
fn Tracer.follow_link(edit self, page: Spot, link: Str) {
  claim was_followed(link, parent_of(page.path))
  claim if spellings.is_whole(link) {
    Atlas.follow(from: parent_of(page.path), target: link) called
  }

  claim if Atlas.follow failed _ { @findings.hold_team_of(page) }

  folder = parent_of(page.path)
  roots: List<Str> = if link.starts_with("/") { possible_roots(folder) } else { [folder] }
  for at, root in roots {
    invariant @has_kept_up(old self) and @has_saved_trails()
    invariant if Atlas.follow failed _ { @findings.hold_team_of(page) }
    invariant every done in roots[..at] { Atlas.follow(from: done, target: "./" + link) called }

    _ = @follow(root, "./{link}", :linked(page.path)) catch e { @hold_unreadable(page, e) }
  }

  if spellings.is_whole(link) {
    _ = @follow(folder, link, :linked(page.path)) catch e { @hold_unreadable(page, e) }
  }
}

// `page` is the file, or a symbolic link to it.
fn Tracer.search_page(edit self, page: Spot, file: Spot) {
  claim if succeeds {
    any read_mentions(_, path, _) returned found {
      path == file.path
        and every link in found.links { Tracer.follow_link(page: page, link: link) called }
    }
  }

  name = if mentions.is_page(page.path) { page.path } else { file.path }
  loop {
    invariant @has_kept_up(old self) and @has_saved_trails()

    names_known = @atlas.names_known()
    links = read_mentions(@atlas, file.path, name, in_demo: false).links
    for link in links {
      invariant @has_kept_up(old self) and @has_saved_trails()
      invariant every done in links {
        _rest.has(done) or Tracer.follow_link(page: page, link: done) called
      }

      @follow_link(page, link)
    }

    if @atlas.names_known() == names_known { return }
  }
}

fn Tracer.search(edit self, spot: Spot) {
  // All that's in a folder is to be searched, apart from a candidate that has yet to be saved.
  claim if succeeds and spot.kind is :folder {
    any Atlas.children(_, folder) returned children {
      folder == spot.path
        and every child in children { @removable.has(child.path) or @to_search.has(child) }
    }
  }

  claim if succeeds and spot.kind is :link {
    Atlas.follow(from: parent_of(spot.path), target: name_of(spot.path)) returned _
  }

  // A page may be opened by way of a symbolic link, and its links then start from there.
  claim if succeeds and spot.kind is :link {
    any Atlas.follow(_, from, name) returned trail {
      from == parent_of(spot.path)
        and name == name_of(spot.path)
        and if trail.end is some(end)
            and end.kind is :file
            and (mentions.is_page(spot.path) or mentions.is_page(end.path)) {
              Tracer.search_page(page: spot, file: end) returned _
            } else {
              true
            }
    }
  }

  claim if succeeds and spot.kind is :file and mentions.is_page(spot.path) {
    Tracer.search_page(page: spot, file: spot) returned _
  }

  match spot.kind {
    :folder => {
      children = @atlas.children(spot.path)
      for at, child in reverse children {
        invariant every done in children[at..] { @removable.has(done.path) or @to_search.has(done) }

        if not @removable.has(child.path) { @to_search.push(child) }
      }
    }
    :link => {
      end = @follow(parent_of(spot.path), name_of(spot.path), :linked(spot.path)).end else return
      if end.kind is :file and (mentions.is_page(spot.path) or mentions.is_page(end.path)) {
        @search_page(spot, end)
      }
    }
    :file if mentions.is_page(spot.path) => @search_page(spot, spot)
    else => {}
  }
}

// If all that's inside the link is part of a demo, no file has to hand it on to those that it
// names.
fn Tracer.shows_all_inside(self, crossing: Crossing) -> Bool {
  target = Spot { path: crossing.target, kind: :folder }
  @shown.has(Part { spot: target, folder: parent_of(target.path), crossing })
}

// Adds a part that's inside a link to a folder.
fn Tracer.add_crossed(
  edit self,
  spot: Spot,
  folder: Str,
  crossing: Crossing,
  is_for_browser: Bool,
) {
  if spot.kind is :file and not is_for_browser and @shows_all_inside(crossing) { return }
  @to_show.push(Part { spot, folder, crossing, is_for_browser })
}

fn Tracer.add_crossed_children(edit self, folder: Str, crossing: Crossing) {
  for child in @atlas.children(folder) {
    is_for_browser = child.kind is :file and mentions.is_for_browser(child.path)
    @add_crossed(child, folder, crossing, is_for_browser)
  }
}

// Makes what a path leads to a part of the current demo. The path may have started inside a link.
fn Tracer.add_to_demo(edit self, trail: Trail, earlier: Crossing? = none) {
  claim @will_show_end(trail)

  end = trail.end else return
  @to_show.push(Part { spot: end, folder: parent_of(end.path) })
  if end.kind is :file {
    for folder in trail.link_folders { @to_show.push(Part { spot: end, folder }) }
  }

  paths = trail.file_links + [end.path]
  is_for_browser = end.kind is :file and paths.any(path => mentions.is_for_browser(path))
  for path in paths {
    for crossing in trail.crossings_around(path, earlier) {
      @add_crossed(end, parent_of(path), crossing, is_for_browser)
    }
  }
}

// The folders that a file's paths may start from, in the order that they were found.
type Roots { team: Text, found: Set<Root> = Set() }

fn Roots.of(part: Part) -> Roots {
  var roots = Roots { team: team_of(part.folder) }
  if part.crossing is some(crossing) {
    roots.found.put(Root { folder: part.folder, crossing })
    if part.is_for_browser { roots.found.put(Root.back_up(crossing, part.folder)) }
  } else {
    for folder in possible_roots(part.folder) { roots.found.put(Root { folder }) }
  }

  roots
}

// The file's paths may also start from a folder that it names, as in `cd web && serve dist`.
fn Roots.add(edit self, trail: Trail, earlier: Crossing?) {
  end = trail.end else return
  if end.kind is not :folder or not is_within(@team, end.path) { return }
  @found.put(Root { folder: end.path })
  for crossing in trail.crossings_around(end.path, earlier) {
    @found.put(Root { folder: end.path, crossing })
  }
}

// Follows a path that a demo's file names, and returns whether it ends at a file without a second
// guess at a tail. A folder that's only mentioned isn't taken whole, or href=".." would make a demo
// of everything.
fn Tracer.add_mention(edit self, list: Str, root: Root, path: Str, edit roots: Roots) -> Bool {
  claim Atlas.follow(from: root.folder, target: path) called
  claim every Atlas.follow returned trail {
    if trail.end?.kind == :file { @will_show_end(trail) }
  }

  claim @has_held_if_unread()

  // If it's blocked, the heap is on hold already.
  trail = @follow(root.folder, path, :demo(list)) catch _ { return false }
  roots.add(trail, root.crossing)
  if trail.end?.kind != :file { return false }
  @add_to_demo(trail, root.crossing)
  not trail.is_second_guess
}

// Follows a file's paths from one folder.
fn Tracer.add_mentions(
  edit self,
  list: Str,
  root: Root,
  edit links: PathIndex,
  edit words: PathIndex,
  edit roots: Roots,
) {
  claim if succeeds { @has_held_if_unread() }

  for link in links.plausible(root, edit @atlas) {
    // Without these invariants, the proof takes a long search.
    invariant @has_kept_up(old self) and @has_saved_trails() and @has_held_if_unread()

    for ending in implied_endings {
      invariant @has_kept_up(old self) and @has_saved_trails() and @has_held_if_unread()

      if @add_mention(list, root, "./{link}{ending}", edit roots) and ending.is_empty() { break }
    }
  }

  for word in words.plausible(root, edit @atlas) {
    invariant @has_kept_up(old self) and @has_saved_trails() and @has_held_if_unread()

    _ = @add_mention(list, root, "./{word}", edit roots)
  }
}

// Follows a file's paths that may start from the top of a disk.
fn Tracer.add_whole_paths(edit self, list: Str, folder: Str, found: Mentions, edit roots: Roots) {
  claim @has_held_if_unread()

  for path in found.whole_paths() {
    invariant @has_kept_up(old self) and @has_saved_trails() and @has_held_if_unread()

    _ = @add_mention(list, Root { folder }, path, edit roots)
  }
}

// Follows a file's paths from each folder that they may start from.
fn Tracer.add_paths(edit self, list: Str, file: Part, found: Mentions) {
  claim @has_held_if_unread()

  var links = PathIndex.of(found.links), words = PathIndex.of(found.words)
  is_linked = file.crossing is not none or file.folder != parent_of(file.spot.path)
  var roots = Roots.of(file), next = 0
  @add_whole_paths(list, file.folder, found, edit roots)
  while next < roots.found.size {
    invariant @has_kept_up(old self) and @has_saved_trails() and @has_held_if_unread()

    root = copy roots.found.key_at(next)
    next += 1
    if root.crossing is some(crossing) and @shows_all_inside(crossing) { continue }

    // Among links that form a circle, a file comes to the same roots by way of each link.
    if is_linked and not @linked_roots.put((file.spot.path, roots.team, root)) { continue }

    @add_mentions(list, root, edit links, edit words, edit roots) catch e {
      @hold_heap(root.folder, e)
    }
  }
}

// A demo has to run, so any word in it that's a real path counts as a link.
fn Tracer.show_text(edit self, list: Str, file: Part) {
  claim if succeeds { @has_held_if_unread() }

  // A source map names all that went into a bundle, and none of that is needed to run it.
  path = file.spot.path
  if path.ends_with(".map") { return }

  loop {
    invariant @has_kept_up(old self) and @has_saved_trails() and @has_held_if_unread()

    names_known = @atlas.names_known()
    @add_paths(list, file, read_mentions(@atlas, path, path, in_demo: true))
    if @atlas.names_known() == names_known { return }
    @linked_roots.clear()
  }
}

fn Tracer.show(edit self, list: Str, part: Part) {
  claim @shown.has(part)
  claim every other in @shown { (old @shown).has(other) or other == part }

  // All that's in a folder of a demo is part of it, and so is the target of a link.
  spec is_new = not (old @shown).has(part)
  claim if succeeds and is_new and part.spot.kind is :folder and part.crossing is none {
    any Atlas.children(_, folder) returned children {
      folder == part.spot.path
        and every child in children { @will_show(Part { spot: child, folder }) }
    }
  }

  claim if succeeds and is_new and part.spot.kind is :link {
    any Atlas.follow(_, from, name) returned trail {
      from == parent_of(part.spot.path)
        and name == name_of(part.spot.path)
        and @will_show_end(trail)
    }
  }

  claim if succeeds and is_new and part.spot.kind is :file {
    Tracer.show_text(file: part) returned _
  }

  claim if succeeds { @has_held_if_unread() }

  spot = part.spot
  if @shown.has(part) { return }
  @keep(spot.path, :demo(list))
  @shown.add(part)
  match spot.kind {
    :folder if part.crossing is some(crossing) => @add_crossed_children(spot.path, crossing)
    :folder => for child in @atlas.children(spot.path) {
      @to_show.push(Part { spot: child, folder: spot.path })
    }
    :link =>
      @add_to_demo(@follow(parent_of(spot.path), name_of(spot.path), :demo(list)), part.crossing)
    :file => @show_text(list, part)
    else => {}
  }
}

// Returns the first way that all of a line leads somewhere, as a folder and a path from there. A
// way that doesn't is no part of the demo, so it keeps nothing.
fn Tracer.find_complete(edit self, list: Str, line: Str) -> (Text, Text)? {
  claim Atlas.follow never called
  claim @has_held_if_unread() and (succeeds or @findings.hold_up(""))

  for root in possible_roots(parent_of(list)) {
    for reading in demos.readings(line) + [line.replace("\\", "/")] {
      is_there = @atlas.reaches(root, reading) catch blocked {
        @hold_heap(blocked.folder, blocked.error)
        fail blocked.error
      }

      if is_there { return (root, reading) }
    }
  }

  none
}

// Returns whether the line is there. If it starts with a slash, a tail of it keeps what that leads
// to, but isn't enough: nobody can tell a slip from a laptop's path.
fn Tracer.add_line(edit self, list: Str, line: Str) -> Bool {
  claim Atlas.follow(from: parent_of(list), target: "./" + line) called
  claim every Atlas.follow returned trail { @will_show_end(trail) }
  claim if succeeds {
    result
      == any Atlas.follow returned trail {
        trail.end is not none
          and not (trail.is_partial and (line.starts_with("/") or line.starts_with("\\")))
      }
  }

  claim @has_held_if_unread() and (succeeds or @findings.hold_up(""))

  has_slash = spellings.starts_with_slash(line)
  for reading in demos.readings(line) {
    invariant @has_kept_up(old self) and @has_saved_trails() and @has_held_if_unread()

    trail = @follow(parent_of(list), reading, :demo(list))
    @add_to_demo(trail)
    if trail.is_complete() or (trail.end is not none and not has_slash) { return true }
  }

  if not has_slash { return false }
  (root, reading) = @find_complete(list, line) else return false
  trail = @follow(root, reading, :demo(list))
  @add_to_demo(trail)
  trail.is_complete()
}

// Returns the first line that isn't there.
fn Tracer.read_list(edit self, list: Str) -> Text? {
  claim if succeeds {
    any demos.listed_paths returned lines {
      every line in lines { Tracer.add_line(list: list, line: line) called }
    }
  }

  // The lines come from the file that the list is, or is a link to.
  claim if succeeds {
    any Atlas.follow(_, from, target) returned trail {
      from == "" and target == list and any io.Folder.read(_, path, _) returned contents {
        trail.end is some(end)
          and end.kind is :file
          and end.path == path
          and demos.listed_paths(contents) called
      }
    }
  }

  claim if succeeds { (result is not none) == Tracer.add_line returned false }
  claim if Tracer.add_line failed _ { @findings.hold_team_with(list) }
  claim @has_held_if_unread()
  claim identical(@shown, old @shown)

  file = @follow("", list, :demo(list)).end else fail @atlas.heap.error(list, :missing)
  if file.kind is :folder { fail @atlas.heap.error(list, :is_folder) }
  if file.kind is not :file { fail @atlas.heap.error(list, :not_file) }
  contents = @atlas.heap.read(file.path) catch e {
    @hold_heap(list, e)
    fail e
  }

  var broken: Text? = none
  lines = demos.listed_paths(contents)
  for at, line in lines {
    invariant @has_kept_up(old self) and @has_saved_trails()
    invariant every done in lines[..at] { Tracer.add_line(list: list, line: done) called }
    invariant (broken is not none) == Tracer.add_line returned false
    invariant if Tracer.add_line failed _ { @findings.hold_team_with(list) }
    invariant @has_held_if_unread()

    // If it's blocked, the heap is on hold already.
    is_there = @add_line(list, line) catch _ { continue }
    if not is_there and broken is none { broken = line }
  }

  broken
}

// If a list can't be made out, any of the team's folders may be the one that it meant. But a
// demo.txt in a downloaded package is likely to be something else, so it holds nobody up.
fn Tracer.trace_demo(edit self, list: Str) {
  claim Tracer.read_list(list: list) called and @to_show.is_empty()

  // A demo may lead into any team's folders, so nothing goes unless all of it could be read.
  claim @has_held_if_unread()

  // A team is on hold if its list can't be read, or if a line of its own list isn't there.
  claim if Tracer.read_list failed _ { @findings.hold_team_with(list) }
  claim if Tracer.add_line returned false
      and not any folder in @candidates { is_within(folder, parent_of(list)) } {
    @findings.hold_team_with(list)
  }

  is_teams_own = not places.ancestry(parent_of(list)).any(folder => @candidates.has(folder))
  list_spot = Spot { path: list, kind: :file }
  {
    if @read_list(list) is some(line) and is_teams_own {
      @hold(list_spot, :broken_demo(list, line))
    }
  } catch e {
    @hold_unreadable(list_spot, e)
  }

  @show_all(list)
}

fn Tracer.show_all(edit self, list: Str) {
  claim @to_show.is_empty()
  claim @has_held_if_unread()
  claim if Tracer.show failed _ { @findings.hold_up("") }

  while @to_show.pop() is some(part) {
    invariant @has_kept_up(old self) and @has_saved_trails()
    invariant @has_held_if_unread()
    invariant if Tracer.show failed _ { @findings.hold_up("") }

    @show(list, part) catch e { @hold_heap(part.spot.path, e) }
  }
}

spec fn Tracer.will_search(self, path: Str) -> Bool {
  folder = Spot { path, kind: :folder }
  @to_search.has(folder) or Tracer.search(spot: folder) called
}

spec fn Findings.has_all_of(self, tracer: Tracer) -> Bool {
  (every entry in tracer.findings.holds { @holds.has(entry) }) and every part in tracer.shown {
    if tracer.removable.has(part.spot.path) { @spare(part.spot.path) }
  }
}

pub fn find_needed(
  take atlas: Atlas,
  take candidates: Set<Text>,
  take removable: Set<Text>,
  demo_lists: [Text],
) -> Findings {
  proved require every path in removable { candidates.has(path) }

  claim every entry in result.holds { not entry.0.has('/') }

  // No path that was followed goes through a folder that's left to be removed.
  claim every Atlas.follow returned trail {
    every path in trail.passed {
      if removable.has(path) { result.spare(path) }
    }
  }

  // The same goes for one that was blocked, and the folder that blocked it puts its team on hold.
  claim every Atlas.follow failed blocked {
    result.hold_team_of(Spot { path: blocked.folder, kind: :folder })
      and every path in blocked.passed {
        if removable.has(path) { result.spare(path) }
      }
  }

  // Every list is traced, and neither a part of its demo nor a hold that it caused is lost.
  claim every list in demo_lists { Tracer.trace_demo(list: list) called }
  claim every Tracer.trace_demo(earlier, _) returned _ { result.has_all_of(earlier) }

  // The search starts at the top of the heap, and a folder that's saved is searched in turn.
  claim Tracer.search(spot: Spot { path: "", kind: :folder }) called
  claim every path in removable {
    if result.spare(path) { Tracer.search(spot: Spot { path, kind: :folder }) called }
  }

  // Nothing that's to be searched is left out, and a failure puts its team on hold.
  claim after Tracer.search(searcher, _) returned _ {
    every spot in searcher.to_search { Tracer.search(spot: spot) called }
  }

  claim every Tracer.search(_, spot) failed _ { result.hold_team_of(spot) }

  var tracer = Tracer { atlas, candidates, removable }
  for list in demo_lists {
    invariant identical(tracer.removable, old removable)
    invariant every Tracer.trace_demo(earlier, _) returned _ { tracer.has_not_lost(earlier) }

    tracer.trace_demo(list)
  }

  tracer.to_search.push(Spot { path: "", kind: :folder })
  while tracer.to_search.pop() is some(spot) {
    invariant identical(tracer.removable, old removable) and tracer.has_saved_trails()
    invariant tracer.will_search("")
    invariant every Tracer.trace_demo(earlier, _) returned _ { tracer.has_not_lost(earlier) }
    invariant after Tracer.search(earlier, _) returned _ {
      every queued in earlier.to_search {
        tracer.to_search.has(queued) or Tracer.search(spot: queued) called
      }
    }

    invariant every Tracer.search(_, unread) failed _ { tracer.findings.hold_team_of(unread) }
    invariant every path in tracer.saved { tracer.will_search(path) }

    spec before = tracer
    tracer.search(spot) catch e { tracer.hold_unreadable(spot, e) }
    prove tracer.has_kept_up(before)
  }

  tracer.findings
}
