// Weighs one folder by what's in it and in its project. Nothing here touches the disk.
import ./doubts { Doubt }
import ./edits
import ./patterns { Pattern, any_matches }
import ./places { name_of }
import ./recipes { Cookbook, Output, Recipe }
import ./survey { Generated, Item }

// The folder can be removed if there are no doubts.
pub data Verdict { recipes: List<Text> = [], doubts: List<Doubt> = [] }

// Whether a regular file matches one of the patterns. A link doesn't count, since it may lead to
// nothing, or to something that isn't part of the submission.
fn has_file(items: [Item], patterns: [Pattern]) -> Bool {
  items.any(item => item.kind is :file and any_matches(patterns, item.path))
}

// An empty file is what a failed upload leaves, and nothing can be rebuilt from it.
fn meets_need(project: [Item], need: Pattern) -> Bool {
  project.any(item => item.kind is :file and item.size > 0 and need.matches(item.path))
}

// Returns a source that some file in the folder was compiled from, and that the project lacks.
fn lost_source(output: Output, contents: [Item], project: [Item]) -> Text? {
  extension = try output.source_extension
  present = Set.of(project.filter(item => item.kind is :file).map(item => item.path))
  for item in contents {
    source = "{name_of(item.path).cut('.').0}{extension}"
    if item.kind is :file and not present.has(source) { return source }
  }

  none
}

fn foreign_file(output: Output, contents: [Item]) -> Text? {
  expected = try output.contains
  contents.first_where(
    item => item.kind is not :folder and not any_matches(expected, item.path)
  )?.path
}

fn doubts_under(output: Output, contents: [Item], project: [Item], now: Int) -> List<Doubt> {
  claim if result.is_empty() {
    has_all_needs(output, project) and edits.shows_no_edit(output, contents, now)
  }

  var found = List<Doubt>()
  for need in output.needs {
    if not meets_need(project, need) { found.push(:missing(need.text())) }
  }

  if lost_source(output, contents, project) is some(source) { found.push(:missing(source)) }
  if foreign_file(output, contents) is some(file) { found.push(:foreign(file)) }
  if edits.sign_of_edit(output, contents, now) is some(doubt) { found.push(doubt) }
  found
}

// Returns the reasons to keep a folder that hold whichever tool made it.
fn hazards(generated: Generated) -> List<Doubt> {
  var found = List<Doubt>()
  if generated.contents.first_where(item => name_of(item.path) is ".git" | ".hg") is some(item) {
    found.push(:repository(item.path))
  }

  // On an overlay, a file's device can differ from its folder's without any mount.
  folders = generated.contents.filter(item => item.kind is :folder) + [generated.folder]
  if folders.any(folder => folder.device != generated.team_device) { found.push(:mount) }
  if folders.any(folder => (folder.mode & 0o200) == 0) { found.push(:read_only) }
  found
}

pub fn weigh_leftover(name: Str, tickets: Set<Text>) -> Verdict {
  claim result.doubts.is_empty() == tickets.has(name)

  if not tickets.has(name) { return Verdict { doubts: [:false_leftover] } }
  Verdict { recipes: ["left by an interrupted run"] }
}

// The recipe's tool generates a folder with this name, its marker is in the project, and its stamp
// is in the folder.
spec fn is_made_by(recipe: Recipe, output: Output, generated: Generated, project: [Item]) -> Bool {
  output.folder.matches(name_of(generated.folder.path))
    and (any file in project {
      file.kind is :file and any marker in recipe.markers { marker.matches(file.path) }
    })
    and (any file in generated.contents {
      file.kind is :file and any stamp in output.stamps { stamp.matches(file.path) }
    })
}

spec fn has_all_needs(output: Output, project: [Item]) -> Bool {
  every need in output.needs {
    any file in project {
      file.kind is :file and file.size > 0 and need.matches(file.path)
    }
  }
}

// `project` has the sources in the folder's parent and below it. If several recipes find their
// stamps in the folder, as when a team used two package managers, it has to satisfy them all.
pub fn weigh(generated: Generated, project: [Item], cookbook: Cookbook, now: Int) -> Verdict {
  // A folder is never removed on the strength of its name alone.
  claim if result.doubts.is_empty() {
    any recipe in cookbook.recipes {
      any output in recipe.generates { is_made_by(recipe, output, generated, project) }
    }
  }

  // It stays if a file that's needed to rebuild it is missing, or if it was written after its
  // stamp.
  claim if result.doubts.is_empty() {
    every recipe in cookbook.recipes {
      every output in recipe.generates {
        if is_made_by(recipe, output, generated, project) {
          has_all_needs(output, project) and edits.shows_no_edit(output, generated.contents, now)
        }
      }
    }
  }

  var verdict = Verdict {}, is_in_project = false
  for recipe in cookbook.recipes {
    for output in recipe.generates {
      if not output.folder.matches(name_of(generated.folder.path)) { continue }
      if not has_file(project, recipe.markers) { continue }
      is_in_project = true
      if not has_file(generated.contents, output.stamps) { continue }
      verdict.recipes.push(recipe.name)
      verdict.doubts.append(doubts_under(output, generated.contents, project, now))
    }
  }

  if verdict.recipes.is_empty() {
    verdict.doubts.push(if is_in_project { :no_stamp } else { :no_project })
  } else {
    verdict.doubts.append(hazards(generated))
  }

  verdict
}
