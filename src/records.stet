// Checks a folder that its recipes would let go against the records of the tools that made it.
import io
import ./doubts { Doubt }
import ./evidence
import ./npm
import ./pip
import ./places { is_within, name_of, parent_of }
import ./projects { Project }
import ./recipes { Cookbook, Output }
import ./survey { Generated, Survey }

// The folder passed the check for the output's kind of records.
spec fn has_passed(output: Output, project: Project) -> Bool {
  match output.records {
    :unchecked => true
    :npm => npm.check(project: project) returned none
    :pip => any pip.check(checked, outputs) returned none {
      checked == project and outputs.has(output)
    }
  }
}

// Returns the first rule that the folder breaks, or fails with a file that can't be read.
pub fn check(heap: io.Folder, found: Survey, generated: Generated, cookbook: Cookbook) -> Doubt? {
  // It changes nothing, and only reads inside the folder's own project.
  claim never uses files except [io.Folder.read, io.Folder.open, io.File.read_with]
  claim before io.Folder.read(_, path, _) { is_within(parent_of(generated.folder.path), path) }
  claim before io.Folder.open(_, path) { is_within(parent_of(generated.folder.path), path) }

  // A folder only passes if it has passed for each recipe whose tool made it.
  claim if succeeds and result is none {
    every recipe in cookbook.recipes {
      every output in recipe.generates {
        if evidence.is_made_by(
          recipe,
          output,
          generated,
          found.sources_in(parent_of(generated.folder.path)),
        ) {
          has_passed(output, Project.of(heap, found, generated))
        }
      }
    }
  }

  // A file that can't be read is never passed over.
  claim fails == (io.Folder.read failed _ or io.Folder.open failed _ or io.File.read_with failed _)

  // If no recipe has records for a folder of this name, it passes and nothing is read.
  claim if not cookbook.has_records_for(name_of(generated.folder.path)) {
    succeeds and result is none and io.Folder.read never called and io.Folder.open never called
  }

  if not cookbook.has_records_for(name_of(generated.folder.path)) { return none }
  sources = found.sources_in(parent_of(generated.folder.path))
  outputs = evidence.outputs_with_records(generated, sources, cookbook)
  if outputs.is_empty() { return none }

  project = Project.of(heap, found, generated)
  if outputs.any(output => output.records is :npm) and npm.check(project) is some(doubt) {
    return doubt
  }

  pip_outputs = outputs.filter(output => output.records is :pip)
  if pip_outputs.is_empty() { none } else { pip.check(project, pip_outputs) }
}
