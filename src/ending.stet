// Shows the shirt, the chain behind each mark, and who won.
import ./game { Game }
import ./people { Friend, Player, uncle }
import ./prose { listing, paragraph }
import ./shirt { Shirt }
import ./story
import ./timetable { Time, noon }

// The letters a to h are the friends' patches. Capitals are a patch's edge, where the mark below
// the top one shows.
const template: Str = embed "shirt.txt"

pub fn finale(game: Game) -> List<Text> {
  shirt = Shirt.at(game, noon)
  scores = Player.all.map(player => "{player.title} {shirt.score(player)}").join(", ")
  var lines: List<Text> = ["== Noon ".pad_end(78, '=')]
  lines.push("{uncle} stands on the steps of the Ghat, and looks down at his shirt.")
  lines.push("")
  lines += shirt_report(game, noon) + ["", "Final score: {scores}."]
  lines += paragraph(verdict(shirt.winners())) + ["Happy Holi!"]
  lines
}

// The picture comes last, so that a long list of chains doesn't scroll it away.
pub fn shirt_report(game: Game, time: Time) -> List<Text> {
  shirt = Shirt.at(game, time)
  chains(game, shirt) + [""] + picture(shirt)
}

fn picture(shirt: Shirt) -> List<Text> {
  var drawn = ""
  for byte in template.bytes {
    drawn.push(match byte {
      'a'..='h' => ink(shirt, Friend.all[byte - 'a'], depth: 1)
      'A'..='H' => ink(shirt, Friend.all[byte - 'A'], depth: 2)
      else => byte
    })
  }

  key = Player.all.map(player => "{Char(player.ink)} {player.color}").join("   ")
  drawn.lines().map(line => "{line}") + ["           {key}"]
}

// Returns the ink of the lowest of a patch's top `depth` marks.
fn ink(shirt: Shirt, friend: Friend, depth: Size) -> u8 {
  layers = shirt.layers(friend)
  if layers.last_items(depth).first() is some(mark) { mark.throw.player.ink } else { ' ' }
}

// Lists the marks on each patch from the top down, with their points and their chains.
fn chains(game: Game, shirt: Shirt) -> List<Text> {
  if shirt.marks.is_empty() { return ["The shirt is spotless."] }

  var lines = List<Text>()
  for friend in Friend.all {
    for depth, mark in shirt.layers(friend).reversed() {
      if depth == 0 { lines.push("On the {friend.patch}:") }
      lines += story.mark_line(game, shirt, mark)
    }
  }

  lines
}

fn verdict(winners: [Player]) -> Text {
  match winners {
    [] => "{uncle} wins his bet! He bows, and tips a whole bag of powder over his own head."
    [:pink] => "You win! {uncle} laughs until he cries, and pays you in hot gujiyas."
    [rival] => "{rival.title} wins! {uncle} pays up in hot gujiyas, and saves one for you."
    else => {
      names = listing(winners.map(player => "{player.title}"))
      "{names} share the win, and {uncle} buys thandai all round."
    }
  }
}
