// Adds a terminal's colors to a finished line, so that nothing else has to allow for their width.
import ./people { Player }

table color_code(player: Player) -> Int {
  :pink  => 95
  :green => 92
  :blue  => 94
}

// Paints each color's name, and its ink on the shirt. A color inside a person's name stays plain.
pub fn in_color(line: Str) -> Text {
  var painted: Text = line
  for player in Player.all {
    start = "\u{1b}[{color_code(player)}m"
    for (before, word) in [(" ", player.color), ("(", player.color), ("", "{Char(player.ink)}")] {
      painted = painted.replace("{before}{word}", "{before}{start}{word}\u{1b}[0m")
    }
  }

  painted
}

expect in_color("Asha passes pink") == "Asha passes \u{1b}[95mpink\u{1b}[0m"
expect in_color("|# %|") == "|\u{1b}[92m#\u{1b}[0m \u{1b}[94m%\u{1b}[0m|"
expect in_color("Skyblue (green)") == "Skyblue (\u{1b}[92mgreen\u{1b}[0m)"
