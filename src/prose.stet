// Helps to put sentences together.
import unicode/wrapping

const page_width = 78

// Rules a line across the page, with a title in it.
pub fn banner(title: Str) -> Text { "== {title} ".pad_end(page_width, '=') }

// Joins words as in "Asha, Dev and Hari".
pub fn listing(words: [Text]) -> Text {
  if words.size <= 1 { return words.join("") }
  "{words[..words.size - 1].join(", ")} and {words[words.size - 1]}"
}

// Wraps the text to fit the page. It comes after the label, and later rows line up with it.
pub fn labeled(label: Str, text: Str) -> List<Text> {
  var rows = wrapping.at_spaces(text, F64(page_width - label.size), word => F64(word.size))
  for at, edit row in rows {
    row.insert(0, if at == 0 { label } else { " ".repeat(label.size) })
  }

  rows
}

// Like `labeled`, but it never splits a step between rows. Rows break only at spaces, so a step's
// own spaces are hidden as underscores, which are just as wide. That's safe because no label or
// step has an underscore of its own. The only outside text in them is a name, of letters A to Z.
pub fn labeled_steps(label: Str, steps: [Text]) -> List<Text> {
  labeled(label, steps.map(step => step.replace(" ", "_")).join(" "))
    .map(row => row.replace("_", " "))
}

// Like `labeled_steps`, with commas between the items.
pub fn labeled_items(label: Str, items: [Text]) -> List<Text> {
  var steps = List<Text>()
  for at, item in items {
    steps.push(if at == items.size - 1 { item } else { "{item}," })
  }

  labeled_steps(label, steps)
}

pub fn paragraph(text: Str) -> List<Text> { labeled("", text) }

expect banner("Noon") == "== Noon {"=".repeat(70)}"
expect listing(["a"]) == "a" and listing(["a", "b", "c"]) == "a, b and c"
expect labeled("1. ", "{"x".repeat(72)} to be") == ["1. {"x".repeat(72)} to", "   be"]
