// The rows that tests expect from `heaps.planned`, under the recipes in test/recipes.json.

pub const remove_dist = "remove | dist | npm"
pub const remove_packages = "remove | node_modules | npm"

pub fn removed(folder: Str) -> Text { "remove | {folder} | npm" }

pub fn linked(folder: Str, source: Str) -> Text { "keep | {folder} | {source} links into it" }

pub fn demo(folder: Str) -> Text { "keep | {folder} | the demo in ann/DEMO.txt needs it" }

pub fn not_there(list: Str, line: Str) -> Text { "on hold: {list} lists {line}, which isn't there" }

pub const lost_times =
  "on hold: its files seem to have lost their times, so edits wouldn't show (see --trust-times)"
