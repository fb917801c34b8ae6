// The shell patterns that recipes are written in.
import glob

// A pattern for a whole relative path. Unlike in a gitignore file, `a.json` doesn't match x/a.json.
pub type Pattern { written: Text, compiled: glob.Pattern }

pub Pattern is Shown, FromText {
  misfit = "must be a shell pattern for a relative path, with no . or .. in it"

  fn text(self) -> Text { @written }

  fn read(text: Str) -> Pattern? {
    if text.starts_with("!") or text.split('/').any(name => name is "" | "." | "..") { return none }
    compiled = glob.Pattern.read("/{text}", glob.Options {}) catch _ { return none }
    Pattern { written: text, compiled }
  }
}

pub fn Pattern.matches(self, path: Str) -> Bool { @compiled.matches(path) }

pub fn any_matches(patterns: [Pattern], path: Str) -> Bool {
  patterns.any(pattern => pattern.matches(path))
}

test "a pattern matches the whole path" {
  expect Pattern.read("a.json")?.matches("a.json") == true
  expect Pattern.read("a.json")?.matches("x/a.json") == false
  expect Pattern.read("*.py")?.matches("x/a.py") == false
  expect Pattern.read("**/*.py")?.matches("a.py") == true
  expect Pattern.read(`{a.json,src/*}`)?.matches("src/.b") == true
}

test "a pattern that could never match is refused" {
  expect Pattern.read(each("", "/a", "a/", "../a", "./a", "a//b", "!a", "[[:odd:]]")) is none
}
