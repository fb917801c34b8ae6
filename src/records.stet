// Checks a folder that its recipes would let go against the records of the tools that made it.
import io
import ./doubts { Doubt }
import ./evidence
import ./npm
import ./pip
import ./places { name_of, parent_of }
import ./projects { Project }
import ./recipes { Cookbook }
import ./survey { Generated, Survey }

// Returns the first rule that the folder breaks, or fails with a file that can't be read.
pub fn check(heap: io.Folder, found: Survey, generated: Generated, cookbook: Cookbook) -> Doubt? {
  if not cookbook.has_records_for(name_of(generated.folder.path)) { return none }
  sources = found.sources_in(parent_of(generated.folder.path))
  outputs = evidence.outputs_that_made(generated, sources, cookbook)
  project = Project.of(heap, found, generated)
  if outputs.any(output => output.records is :npm) and npm.check(project) is some(doubt) {
    return doubt
  }

  pip_outputs = outputs.filter(output => output.records is :pip)
  if pip_outputs.is_empty() { none } else { pip.check(project, pip_outputs) }
}
