// The organizers' recipes: which files mark a project, and which folders its tools generate.
import json { Json }
import ./patterns { Pattern, any_matches }

// With none of these, a folder could be removed for its name alone.
type SomePatterns = List<Pattern> where not it.is_empty(), "needs at least one pattern"

type NamePattern = Pattern where not it.text().contains("/"), "must be a name, with no slash"

// The tool whose own records of a folder are checked. A recipe that has none leaves the field out,
// so that a null can't turn the check off.
pub type Records = unchecked | npm | pip

pub Records is Shown, FromText {
  misfit = "must be npm or pip"

  fn text(self) -> Text { @name }

  fn read(text: Str) -> Records? {
    if text == "unchecked" { none } else { Records.from_name(text) }
  }
}

pub data Cookbook { recipes: List<Recipe> }

pub data Recipe {
  name: Text,
  markers: SomePatterns,  // A folder with a file that matches any of these is a project.
  generates: List<Output>,
}

// A folder that a tool generates, directly inside a project.
pub data Output {
  folder: NamePattern,
  needs: SomePatterns,              // Each has to match a file of the project.
  stamps: SomePatterns,             // The files in the folder that the tool writes last.
  contains: List<Pattern>? = none,  // If it's given, any other file is taken to be the team's own.
  source_extension: Text? = none,   // With ".py", a.x.pyc in the folder needs a.py in the project.
  records: Records = :unchecked,

  // These say how to tell a hand edit.
  packages: List<Pattern> = [],   // The subfolders that the tool unpacks in one go.
  written_at_once: Bool = false,  // Whether the tool writes the whole folder in one go.
  scratch: List<Pattern> = [],    // The files that change when the project is run, such as caches.
  grace_seconds: Size = 10,       // How far apart two writes can be, and still count as one go.
}

pub Cookbook is Json

pub fn Cookbook.parse(source: [u8]) -> Cookbook { json.decode_strict<Cookbook>(source) }

// Whether any recipe's tool generates a folder with this name.
pub fn Cookbook.knows(self, folder_name: Str) -> Bool {
  @recipes.any(recipe => recipe.generates.any(output => output.folder.matches(folder_name)))
}

// Whether any recipe checks the records of a folder with this name.
pub fn Cookbook.has_records_for(self, folder_name: Str) -> Bool {
  @recipes.any(recipe => recipe.generates.any(output => {
    output.records is not :unchecked and output.folder.matches(folder_name)
  }))
}
