// Reads a line that the player typed.
import ./game { Move }
import ./people { Friend, Player }
import ./town { Place }

pub type Command =
  | play(Move)
  | plan(List<Move>)
  | done
  | preview(List<Move>)
  | meetings
  | look
  | shirt
  | help
  | hint
  | quit

pub table Mistake | message: Str {
  unknown_command | "That isn't a command. Type help to list them."
  unknown_friend  | "The friends are Asha, Bilal, Chitra, Dev, Esha, Farid, Gita and Hari."
  unknown_place   | "Name one place on the map, as in: invite asha well"
  names_uncle     | "Uncle Om lets no player near him. Your color has to go through his friends."
  throw_usage     | "Name one friend, as in: throw asha"
  sweets_usage    | "Name one friend, as in: sweets asha"
  invite_usage    | "Name a friend and a place, as in: invite asha well"
  preview_usage   | "List your next moves, as in: preview throw asha, wait, sweets dev"
  plan_usage      | "A plan holds only moves, as in: throw asha, wait, sweets dev"
  extra_words     | "That command takes no other words."
}

type Verb =
  | throw
  | sweets
  | invite
  | wait
  | done
  | preview
  | meetings
  | look
  | shirt
  | help
  | hint
  | quit

// These can be left in or out, as in "invite Asha to the Well".
const filler: List<Text> = ["on", "at", "to", "the"]

// The player's own color is filler too, as in "throw pink on Asha".
pub fn parse(line: Str, player: Player) -> Command {
  text = line.lower_ascii().replace("uncle om", "uncle").replace(",", " , ")
  words =
    text.words().filter(word => word != player.color and not filler.any(other => other == word))
  [first, ..] = words else return :look
  rest = words[1..]

  match parse_verb(first) {
    :throw | :sweets | :invite | :wait => {
      moves = parse_moves(words, :plan_usage)
      if moves is [move] { :play(move) } else { :plan(moves) }
    }
    :done => alone(:done, rest)
    :preview if rest.is_empty() => :preview([])
    :preview => :preview(parse_moves(rest, :preview_usage))
    :meetings => alone(:meetings, rest)
    :look => alone(:look, rest)
    :shirt => alone(:shirt, rest)
    :help => alone(:help, rest)
    :hint => alone(:hint, rest)
    :quit => alone(:quit, rest)
  }
}

// Where two verbs begin alike, the earlier one in `Verb` wins.
fn parse_verb(word: Str) -> Verb {
  Verb.all.first_where(verb => verb.name.starts_with(word)) else fail Mistake.unknown_command
}

// Reads the moves between the commas, and fails with `usage` where there's something else.
fn parse_moves(words: [Str], usage: Mistake) -> List<Move> {
  words.split_where(word => word == ",").map(move => parse_move(move, usage))
}

fn parse_move(words: [Str], usage: Mistake) -> Move {
  [first, ..] = words else fail usage
  rest = words[1..]
  verb = parse_verb(first) catch _ { fail usage }
  match verb {
    :throw => {
      [name] = rest else fail Mistake.throw_usage
      :throw(parse_friend(name))
    }
    :sweets => {
      [name] = rest else fail Mistake.sweets_usage
      :sweets(parse_friend(name))
    }
    :invite => {
      [name, place] = rest else fail Mistake.invite_usage
      :invite(parse_friend(name), parse_place(place))
    }
    :wait if rest.is_empty() => :wait
    :wait => fail Mistake.extra_words
    else => fail usage
  }
}

fn alone(take command: Command, rest: [Str]) -> Command {
  if not rest.is_empty() { fail Mistake.extra_words }
  command
}

fn parse_friend(word: Str) -> Friend {
  if "uncle".starts_with(word) or word == "om" { fail Mistake.names_uncle }
  Friend.all.first_where(friend => friend.name.starts_with(word)) else fail Mistake.unknown_friend
}

fn parse_place(word: Str) -> Place {
  [place] = Place.all.filter(place => place.name.starts_with(word)) else fail Mistake.unknown_place
  place
}

// Writes a move as the player would type it.
pub fn spelling(move: Move) -> Text {
  match move {
    :throw(friend) => "throw {friend.name}"
    :sweets(friend) => "sweets {friend.name}"
    :invite(friend, place) => "invite {friend.name} {place.name}"
    :wait => "wait"
  }
}
