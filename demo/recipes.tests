// Callers copy the recipes, so each has to be the very program that's tested and timed
// here.

const recipes: [u8] = embed "../docs/recipes.md"
const changing_plan: [u8] = embed "changing_plan.stet"
const replacing: [u8] = embed "replacing.stet"
const undoing: [u8] = embed "undoing.stet"

test "docs/recipes.md shows each recipe as it's tested" {
  source = each(changing_plan, replacing, undoing).utf8_lossy()
  shown = source.replace("import allowances", "import my/allowances")
  expect recipes.contains("```stet\n{shown}```\n")
}

// Each recipe has to build by itself, so two of them hold this function.
test "both recipes change a plan in the same way" {
  expect change_plan_in(replacing) == change_plan_in(changing_plan)
}

fn change_plan_in(source: [u8]) -> Text {
  rest = source.cut_bytes("fn change_plan(").1 else panic("the recipe has that function")
  rest.cut_bytes("\n}\n").0.utf8_lossy()
}
