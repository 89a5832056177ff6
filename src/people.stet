// The people in the contest.

pub const uncle = "Uncle Om"  // He's the one in the white shirt.

pub const friend_count = 8

// Each name has its own first letter, which stands for that friend on the map.
pub table Friend | title: Str {
  asha           | "Asha"
  bilal          | "Bilal"
  chitra         | "Chitra"
  dev            | "Dev"
  esha           | "Esha"
  farid          | "Farid"
  gita           | "Gita"
  hari           | "Hari"
}

// The players take their turns in this order.
pub table Player | title: Str | color: Str {
  you            | "You"      | "pink"
  meera          | "Meera"    | "green"
  kabir          | "Kabir"    | "blue"
}

expect Friend.all.size == friend_count
