// Helps to put sentences together.
import unicode/wrapping

const page_width = 78

// Joins words as in "Asha, Dev and Hari".
pub fn listing(words: [Text]) -> Text {
  if words.size <= 1 { return words.join("") }
  "{words[..words.size - 1].join(", ")} and {words[words.size - 1]}"
}

// Wraps the text to fit the page. It comes after the label, and later rows line up with it.
pub fn labeled(label: Str, text: Str) -> List<Text> {
  var rows = wrapping.at_spaces(text, F64(page_width - label.size), word => F64(word.size))
  for at, edit row in rows {
    row.insert(0, if at == 0 { label } else { " ".repeat(label.size) })
  }

  rows
}

// Like `labeled`, but for the steps of a chain, which are never split between rows.
pub fn labeled_steps(label: Str, steps: [Text]) -> List<Text> {
  labeled(label, steps.map(step => step.replace(" ", "_")).join(" "))
    .map(row => row.replace("_", " "))
}

pub fn paragraph(text: Str) -> List<Text> { labeled("", text) }

expect listing(["a"]) == "a" and listing(["a", "b", "c"]) == "a, b and c"
expect labeled("1. ", "{"x".repeat(72)} to be") == ["1. {"x".repeat(72)} to", "   be"]
