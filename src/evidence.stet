// Weighs one folder by what's in it and in its project. Nothing here touches the disk.
import ./doubts { Doubt }
import ./edits
import ./patterns { Pattern, any_matches }
import ./places { name_of }
import ./recipes { Cookbook, Output, Recipe }
import ./survey { Generated, Item }

// The folder can be removed if there are no doubts.
pub data Verdict { recipes: List<Text> = [], doubts: List<Doubt> = [] }

// Whether a regular file matches one of the patterns. A link doesn't count, since it may lead to
// nothing, or to something that isn't part of the submission.
fn has_file(items: [Item], patterns: [Pattern]) -> Bool {
  items.any(item => item.kind is :file and any_matches(patterns, item.path))
}

// An empty file is what a failed upload leaves, and nothing can be rebuilt from it.
fn meets_need(project: [Item], need: Pattern) -> Bool {
  project.any(item => item.kind is :file and item.size > 0 and need.matches(item.path))
}

fn doubts_under(output: Output, project: [Item]) -> List<Doubt> {
  claim result.is_empty() == output.needs.all(need => meets_need(project, need))

  var found = List<Doubt>()
  for need in output.needs {
    if not meets_need(project, need) { found.push(:missing(need.text())) }
  }

  found
}

// `project` has the sources in the folder's parent and below it. If several recipes find their
// stamps in the folder, as when a team used two package managers, it has to satisfy them all.
pub fn weigh(generated: Generated, project: [Item], cookbook: Cookbook, now: Int) -> Verdict {
  var verdict = Verdict {}, is_in_project = false
  for recipe in cookbook.recipes {
    for output in recipe.generates {
      if not output.folder.matches(name_of(generated.folder.path)) { continue }
      if not has_file(project, recipe.markers) { continue }
      is_in_project = true
      if not has_file(generated.contents, output.stamps) { continue }
      verdict.recipes.push(recipe.name)
      verdict.doubts.append(doubts_under(output, project))
      if edits.sign_of_edit(output, generated.contents, now) is some(doubt) {
        verdict.doubts.push_unique(doubt)
      }
    }
  }

  if verdict.recipes.is_empty() {
    verdict.doubts.push(if is_in_project { :no_stamp } else { :no_project })
  }

  verdict
}
