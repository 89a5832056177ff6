// Shows the shirt, the chain behind each mark, and who won.
import ./game { Game }
import ./people { Friend, Player, uncle }
import ./prose { banner, listing, paragraph }
import ./seats { Seats }
import ./shirt { Shirt }
import ./story
import ./timetable { Time, noon }

// The letters a to h are the friends' patches. Capitals are a patch's edge, where the mark below
// the top one shows.
const template: Str = embed "shirt.txt"

pub fn finale(game: Game, seats: Seats) -> List<Text> {
  shirt = Shirt.at(game, noon)
  scores = seats.scores(player => "{shirt.score(player)}")
  var lines: List<Text> = [banner("Noon")]
  lines.push("{uncle} stands on the steps of the Ghat, and looks down at his shirt.")
  lines.push("")
  lines += shirt_report(game, seats, noon) + ["", "Final score: {scores}."]
  lines += paragraph(verdict(seats, shirt.winners())) + ["Happy Holi!"]
  lines
}

// The picture comes last, so that a long list of chains doesn't scroll it away.
pub fn shirt_report(game: Game, seats: Seats, time: Time) -> List<Text> {
  shirt = Shirt.at(game, time)
  chains(game, seats, shirt) + [""] + picture(shirt)
}

fn picture(shirt: Shirt) -> List<Text> {
  var drawn = ""
  for byte in template.bytes {
    drawn.push(match byte {
      'a'..='h' => ink(shirt, Friend.all[byte - 'a'], depth: 1)
      'A'..='H' => ink(shirt, Friend.all[byte - 'A'], depth: 2)
      else => byte
    })
  }

  key = Player.all.map(player => "{Char(player.ink)} {player.color}").join("   ")
  drawn.lines().map(line => "{line}") + ["           {key}"]
}

// Returns the ink of the lowest of a patch's top `depth` marks.
fn ink(shirt: Shirt, friend: Friend, depth: Size) -> u8 {
  layers = shirt.layers(friend)
  if layers.last_items(depth).first() is some(mark) { mark.throw.player.ink } else { ' ' }
}

// Lists the marks on each patch from the top down, with their points and their chains.
fn chains(game: Game, seats: Seats, shirt: Shirt) -> List<Text> {
  if shirt.marks.is_empty() { return ["The shirt is spotless."] }

  var lines = List<Text>()
  for friend in Friend.all {
    for depth, mark in shirt.layers(friend).reversed() {
      if depth == 0 { lines.push("On the {friend.patch}:") }
      lines += story.mark_line(game, seats, shirt, mark)
    }
  }

  lines
}

fn verdict(seats: Seats, winners: [Player]) -> Text {
  match winners {
    [] => "{uncle} wins his bet! He bows, and tips a whole bag of powder over his own head."
    [winner] if seats.of(winner) is :you =>
      "You win! {uncle} laughs until he cries, and pays you in hot gujiyas."
    [winner] => {
      others = if seats.of(:pink) is :you { "you" } else { "everyone" }
      "{seats.name(winner)} wins! {uncle} pays up in hot gujiyas, and saves one for {others}."
    }
    else => {
      names = listing(winners.map(player => seats.name(player)))
      "{names} share the win, and {uncle} buys thandai all round."
    }
  }
}
