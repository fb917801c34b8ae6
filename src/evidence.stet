// Weighs one folder by what's in it and in its project. Nothing here touches the disk.
import ./doubts { Doubt }
import ./edits
import ./patterns { Pattern, any_matches }
import ./places { name_of }
import ./recipes { Cookbook, Output, Recipe }
import ./survey { Generated, Item }

// The folder can be removed if there are no doubts.
pub data Verdict { recipes: List<Text> = [], doubts: List<Doubt> = [] }

// Whether a regular file matches one of the patterns. A link doesn't count, since it may lead to
// nothing, or to something that isn't part of the submission.
fn has_file(items: [Item], patterns: [Pattern]) -> Bool {
  items.any(item => item.kind is :file and any_matches(patterns, item.path))
}

// An empty file is what a failed upload leaves, and nothing can be rebuilt from it.
fn meets_need(project: [Item], need: Pattern) -> Bool {
  project.any(item => item.kind is :file and item.size > 0 and need.matches(item.path))
}

// Returns a source that some file in the folder was compiled from, and that the project lacks.
fn lost_source(output: Output, contents: [Item], project: [Item]) -> Text? {
  claim (result is none) == has_all_sources(output, contents, project)

  extension = try output.source_extension
  files = project.filter(item => item.kind is :file)
  present = Set.of(files.map(file => file.path))
  written = Set.of(files.filter(file => file.size > 0).map(file => file.path))
  for item in contents {
    stem = name_of(item.path).cut('.').0
    source = "{stem}{extension}"

    // Python's __init__.py is often meant to be empty.
    is_there = if stem == "__init__" { present.has(source) } else { written.has(source) }
    if item.kind is :file and not is_there { return source }
  }

  none
}

fn foreign_file(output: Output, contents: [Item]) -> Text? {
  expected = try output.contains
  contents.first_where(
    item => item.kind is not :folder and not any_matches(expected, item.path)
  )?.path
}

fn doubts_under(output: Output, contents: [Item], project: [Item], now: Int) -> List<Doubt> {
  claim result.is_empty() == meets_recipe(output, contents, project, now)

  var found = List<Doubt>()
  for need in output.needs {
    if not meets_need(project, need) { found.push(:missing(need.text())) }
  }

  if lost_source(output, contents, project) is some(source) { found.push(:missing(source)) }
  if foreign_file(output, contents) is some(file) { found.push(:foreign(file)) }
  if edits.sign_of_edit(output, contents, now) is some(doubt) { found.push(doubt) }
  found
}

// Returns the reasons to keep a folder that hold whichever tool made it.
fn hazards(generated: Generated) -> List<Doubt> {
  claim result.is_empty() == has_no_hazard(generated)

  var found = List<Doubt>()
  if generated.contents.first_where(item => name_of(item.path) is ".git" | ".hg") is some(item) {
    found.push(:repository(item.path))
  }

  // On an overlay, a file's device can differ from its folder's without any mount.
  folders = generated.contents.filter(item => item.kind is :folder) + [generated.folder]
  if folders.any(folder => folder.device != generated.team_device) { found.push(:mount) }
  if folders.any(folder => (folder.mode & 0o200) == 0) { found.push(:read_only) }
  found
}

pub fn weigh_leftover(name: Str, tickets: Set<Text>) -> Verdict {
  claim result.doubts.is_empty() == tickets.has(name)

  if not tickets.has(name) { return Verdict { doubts: [:false_leftover] } }
  Verdict { recipes: ["left by an interrupted run"] }
}

// The recipe's tool generates a folder with this name, its marker is in the project, and its stamp
// is in the folder.
pub spec fn is_made_by(
  recipe: Recipe,
  output: Output,
  generated: Generated,
  project: [Item],
) -> Bool {
  output.folder.matches(name_of(generated.folder.path))
    and (any file in project {
      file.kind is :file and any marker in recipe.markers { marker.matches(file.path) }
    })
    and (any file in generated.contents {
      file.kind is :file and any stamp in output.stamps { stamp.matches(file.path) }
    })
}

// How well a folder fits one of a recipe's outputs. An unstamped one has the right name and is in
// the recipe's project, but nothing in it shows that the tool made it.
type Fit = unrelated | unstamped | made

fn Fit.of(recipe: Recipe, output: Output, generated: Generated, project: [Item]) -> Fit {
  claim (result is :made) == is_made_by(recipe, output, generated, project)

  if not output.folder.matches(name_of(generated.folder.path)) { return :unrelated }
  if not has_file(project, recipe.markers) { return :unrelated }
  if has_file(generated.contents, output.stamps) { :made } else { :unstamped }
}

// Returns the folder's entry in each recipe whose tool made it, if that entry has records.
pub fn outputs_with_records(
  generated: Generated,
  project: [Item],
  cookbook: Cookbook,
) -> List<Output> {
  claim every recipe in cookbook.recipes {
    every output in recipe.generates {
      if output.records is not :unchecked and is_made_by(recipe, output, generated, project) {
        result.has(output)
      }
    }
  }

  cookbook.recipes.flat_map(recipe => recipe.generates.filter(output => {
    output.records is not :unchecked and Fit.of(recipe, output, generated, project) is :made
  }))
}

spec fn has_all_needs(output: Output, project: [Item]) -> Bool {
  every need in output.needs {
    any file in project {
      file.kind is :file and file.size > 0 and need.matches(file.path)
    }
  }
}

// With ".py", each file a.x.pyc in the folder has an a.py in the project. Only an __init__.py
// may be empty.
spec fn has_all_sources(output: Output, contents: [Item], project: [Item]) -> Bool {
  extension = output.source_extension else return true
  every item in contents {
    if item.kind is :file {
      any source in project {
        stem = name_of(item.path).cut('.').0
        source.kind is :file
          and source.path == stem + extension
          and (source.size > 0 or stem == "__init__")
      }
    }
  }
}

spec fn has_only_what_tool_writes(output: Output, contents: [Item]) -> Bool {
  expected = output.contains else return true
  every item in contents {
    item.kind is :folder or any pattern in expected { pattern.matches(item.path) }
  }
}

spec fn meets_recipe(output: Output, contents: [Item], project: [Item], now: Int) -> Bool {
  opaque

  has_all_needs(output, project)
    and has_all_sources(output, contents, project)
    and has_only_what_tool_writes(output, contents)
    and edits.shows_no_edit(output, contents, now)
}

// Its owner may write in it, and it's on the team's own disk.
spec fn is_ordinary(folder: Item, team_device: Int) -> Bool {
  folder.device == team_device and (folder.mode & 0o200) != 0
}

spec fn has_no_hazard(generated: Generated) -> Bool {
  opaque

  is_ordinary(generated.folder, generated.team_device) and every item in generated.contents {
    name_of(item.path) is not ".git" | ".hg"
      and (item.kind is not :folder or is_ordinary(item, generated.team_device))
  }
}

spec fn is_made_by_any(recipes: [Recipe], generated: Generated, project: [Item]) -> Bool {
  any recipe in recipes {
    any output in recipe.generates { is_made_by(recipe, output, generated, project) }
  }
}

// It meets each of the recipes whose tool made it.
spec fn meets_recipes(recipes: [Recipe], generated: Generated, project: [Item], now: Int) -> Bool {
  every recipe in recipes {
    every output in recipe.generates {
      if is_made_by(recipe, output, generated, project) {
        meets_recipe(output, generated.contents, project, now)
      }
    }
  }
}

pub spec fn is_safe(generated: Generated, project: [Item], cookbook: Cookbook, now: Int) -> Bool {
  is_made_by_any(cookbook.recipes, generated, project)
    and meets_recipes(cookbook.recipes, generated, project, now)
    and has_no_hazard(generated)
}

// `project` has the sources in the folder's parent and below it. If several recipes find their
// stamps in the folder, as when a team used two package managers, it has to satisfy them all.
pub fn weigh(generated: Generated, project: [Item], cookbook: Cookbook, now: Int) -> Verdict {
  // A folder is never removed on the strength of its name alone.
  claim if result.doubts.is_empty() {
    any recipe in cookbook.recipes {
      any output in recipe.generates { is_made_by(recipe, output, generated, project) }
    }
  }

  // It stays if a file that's needed to rebuild it is missing, or if it was written after its
  // stamp.
  claim if result.doubts.is_empty() {
    every recipe in cookbook.recipes {
      every output in recipe.generates {
        if is_made_by(recipe, output, generated, project) {
          has_all_needs(output, project) and edits.shows_no_edit(output, generated.contents, now)
        }
      }
    }
  }

  // A safe folder is removable, and no other is.
  claim result.doubts.is_empty() == is_safe(generated, project, cookbook, now)

  var verdict = Verdict {}, lacks_stamp = false
  for done, recipe in cookbook.recipes {
    invariant verdict.doubts.is_empty()
      == meets_recipes(cookbook.recipes[..done], generated, project, now)

    // The verdict names a recipe just if that recipe's tool made the folder.
    invariant verdict.recipes.is_empty()
      != is_made_by_any(cookbook.recipes[..done], generated, project)

    spec before = verdict
    for at, output in recipe.generates {
      invariant verdict.doubts.is_empty()
        == (before.doubts.is_empty() and every each in recipe.generates[..at] {
          if is_made_by(recipe, each, generated, project) {
            meets_recipe(each, generated.contents, project, now)
          }
        })

      invariant verdict.recipes.is_empty()
        == (before.recipes.is_empty() and not any each in recipe.generates[..at] {
          is_made_by(recipe, each, generated, project)
        })

      match Fit.of(recipe, output, generated, project) {
        :unrelated => {}
        :unstamped => lacks_stamp = true
        :made => {
          verdict.recipes.push(recipe.name)
          verdict.doubts.append(doubts_under(output, generated.contents, project, now))
        }
      }
    }
  }

  if verdict.recipes.is_empty() {
    verdict.doubts.push(if lacks_stamp { :no_stamp } else { :no_project })
  } else {
    verdict.doubts.append(hazards(generated))
  }

  verdict
}
