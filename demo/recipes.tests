// Callers copy the recipes, so each has to be the very program that's tested and timed
// here.

const recipes: [u8] = embed "../docs/recipes.md"
const changing_plan: [u8] = embed "changing_plan.stet"
const replacing: [u8] = embed "replacing.stet"
const undoing: [u8] = embed "undoing.stet"

test "docs/recipes.md shows each recipe as it's tested" {
  source = each(changing_plan, replacing, undoing).utf8_lossy()
  shown = source.replace("import allowances", "import my/allowances")
  expect recipes.contains("```stet\n{shown}```\n")
}
