// Who plays each color. The game's rules know only the colors, so a seat can't change them.
import ./people { Friend, Player }

// `you` is the person in pink who gave no name.
pub type Seat = you | person(Text) | sharp | gentle

pub type Seats { by_color: [Seat; 3] }

pub table Problem | message: LogLine {
  not_a_name      | "has to be sharp, gentle or a name of 1 to 8 letters, A to Z"
  reserved        | "can't be a friend's name, a color, Om or You"
  taken           | "has the same name as another player"
}

pub data BadSeat { player: Player, problem: Problem }

table computer_name(player: Player) -> Str {
  :pink  => "Tara"
  :green => "Meera"
  :blue  => "Kabir"
}

// Reads who plays each color. Where that isn't given, pink is You and the others are sharp.
pub fn Seats.new(pink: Str? = none, green: Str? = none, blue: Str? = none) -> Seats {
  seats = Seats {
    by_color: [
      if pink is some(who) { parse_seat(:pink, who) } else { :you },
      parse_seat(:green, green else "sharp"),
      parse_seat(:blue, blue else "sharp"),
    ],
  }

  for player in seats.people() {
    if Player.all.any(other => other != player and seats.name(other) == seats.name(player)) {
      fail BadSeat { player, problem: :taken }
    }
  }

  seats
}

fn parse_seat(player: Player, who: Str) -> Seat {
  word = who.lower_ascii()
  if word == "sharp" { return :sharp }
  if word == "gentle" { return :gentle }

  is_name = 1 <= word.size <= 8 and word.bytes.all(byte => byte is 'a'..='z')
  if not is_name { fail BadSeat { player, problem: :not_a_name } }
  if is_reserved(word) { fail BadSeat { player, problem: :reserved } }
  :person(word[..1].upper_ascii() + word[1..])
}

fn is_reserved(word: Str) -> Bool {
  word is "om" | "you"
    or Friend.all.any(friend => friend.name == word)
    or Player.all.any(player => player.color == word)
}

pub fn Seats.of(self, player: Player) -> read Seat { @by_color[Int(player)] }

pub fn Seats.is_person(self, player: Player) -> Bool { @of(player) is :you | :person(_) }

pub fn Seats.people(self) -> List<Player> { Player.all.filter(player => @is_person(player)) }

pub fn Seats.name(self, player: Player) -> Text {
  match @of(player) {
    :you => "You"
    :person(name) => name
    :sharp | :gentle => computer_name(player)
  }
}

// Lists a score for each player, always in the order pink, green, blue.
pub fn Seats.scores(self, score: fn(Player) -> Text) -> Text {
  Player.all.map(player => "{@name(player)} {score(player)}").join(", ")
}
