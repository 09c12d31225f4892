// Callers copy README.md's recipes, so each has to be the very program that's tested and timed
// here.

const readme: [u8] = embed "../README.md"
const changing_plan: [u8] = embed "changing_plan.stet"
const replacing: [u8] = embed "replacing.stet"
const undoing: [u8] = embed "undoing.stet"

test "README.md shows each recipe as it's tested" {
  source = each(changing_plan, replacing, undoing).utf8_lossy()
  shown = source.replace("import allowances", "import my/allowances")
  expect readme.contains("```stet\n{shown}```\n")
}
