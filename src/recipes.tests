fn with_output(fields: Str) -> Cookbook {
  Cookbook.parse(`{"recipes": [{"name": "x", "markers": ["x"], "generates": [{` + fields + "}]}]}")
}

test "a cookbook knows the names of its generated folders" {
  cookbook = with_output(`"folder": "*.egg-info", "needs": ["setup.py"], "stamps": ["PKG-INFO"]`)
  expect cookbook.knows("app.egg-info")
  expect not cookbook.knows("app")
}

test "a recipe that would go by a name alone is refused" {
  fields = each(
    `"folder": "out", "needs": [], "stamps": ["a"]`,
    `"folder": "out", "needs": ["a"], "stamps": []`,
    `"folder": "out", "needs": ["a"]`,
    `"folder": "out", "stamps": ["a"]`,
  )
  expect with_output(fields) fails json.Error { .. }
}

test "a slip in a recipe is refused" {
  fields = each(
    `"folder": "a/out", "needs": ["a"], "stamps": ["a"]`,
    `"folder": "..", "needs": ["a"], "stamps": ["a"]`,
    `"folder": "out", "needs": ["a"], "stamps": ["a"], "neds": ["b"]`,
  )
  expect with_output(fields) fails json.Error { .. }
}
