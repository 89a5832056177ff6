// The people in the game.

pub const uncle = "Uncle Om"  // He's the one in the white shirt.

pub const friend_count = 8

// Each name has its own first letter, which stands for that friend on the map. Each friend
// always embraces the uncle in the same way, and so has their own patch of his shirt.
pub table Friend | title: Str | patch: Str {
  asha           | "Asha"     | "collar"
  bilal          | "Bilal"    | "left shoulder"
  chitra         | "Chitra"   | "right shoulder"
  dev            | "Dev"      | "left sleeve"
  esha           | "Esha"     | "right sleeve"
  farid          | "Farid"    | "chest"
  gita           | "Gita"     | "belly"
  hari           | "Hari"     | "hem"
}

// Each player is known by a color. The ink draws their color on the shirt.
pub table Player | color: Str | ink: u8 {
  pink           | "pink"     | '@'
  green          | "green"    | '#'
  blue           | "blue"     | '%'
}

pub fn Player.next(self) -> Player {
  match self {
    :pink => :green
    :green => :blue
    :blue => :pink
  }
}

// Counts the players who move before this one in each turn, when `first` begins.
pub spec fn position(player: Player, first: Player) -> Int {
  Int(player) - Int(first) + if Int(player) < Int(first) { 3 } else { 0 }
}

expect Friend.all.size == friend_count
