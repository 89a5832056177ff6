// The words that the tests expect the game to print. This shares no code with the modules that
// print, so that a slip in one of those shows.
import ./game { Move }
import ./people { Friend, Player }
import ./powder { Link, Mark }
import ./seats { Seats }
import ./shirt { Shirt }
import ./timetable { Scene, clock }

// Joins the lines' words by single spaces, so that it doesn't matter where a line was wrapped.
pub fn unwrapped(lines: [Text]) -> Text { lines.join(" ").words().list().join(" ") }

pub fn deed(scene: Scene, seats: Seats, player: Player, move: Move) -> Text {
  (verb, rest) = match move {
    :throw(friend) =>
      ("throw", " {player.color} on {friend.title} at the {scene.place_of(friend).title}")
    :sweets(friend) => ("keep", " {friend.title} at the {scene.place_of(friend).title} with sweets")
    :invite(friend, place) => ("invite", " {friend.title} down the street to the {place.title}")
    :wait => ("wait", "")
  }

  name = seats.name(player)
  if name == "You" { "You {verb}{rest}." } else { "{name} {verb}s{rest}." }
}

pub fn link_text(scenes: [Scene], link: Link) -> Text {
  "{link.friend.title} ({scenes[link.time].place_of(link.friend).title} {clock(link.time)})"
}

// Where the parts of a mark's printed line begin, as in "  top   pink   9  You > Asha …".
pub const color_column = 8
pub const points_column = 14
pub const chain_column = 18

pub fn mark(scenes: [Scene], seats: Seats, shirt: Shirt, mark: Mark) -> Text {
  player = mark.throw.player
  layer = if shirt.is_on_top(mark) { "top" } else { "under" }
  chain = mark.chain.map(link => link_text(scenes, link)).join(" > ")
  landing = "shirt ({scenes[mark.time].uncle.title} {clock(mark.time)})"
  "{layer} {player.color} {shirt.points(mark)} {seats.name(player)} > {chain} > {landing}"
}

// The letters a to h show a patch's top mark. Capitals show the one below it, if there is one.
const template: Str = embed "shirt.txt"

fn patch(shirt: Shirt, friend: Friend) -> List<Mark> {
  shirt.marks.filter(mark => mark.chain[mark.chain.size - 1].friend == friend).reversed()
}

pub fn picture(shirt: Shirt) -> List<Text> {
  var drawn: Text = template
  for friend in Friend.all {
    inks = patch(shirt, friend).map(mark => Char(mark.throw.player.ink))
    top = inks.first() else ' '
    letter = friend.name.first_bytes(1)
    drawn = drawn.replace(letter, "{top}").replace(letter.upper_ascii(), "{inks.get(1) else top}")
  }

  drawn.lines().map(line => "{line}") + ["           @ pink   # green   % blue"]
}

pub fn shirt_report(scenes: [Scene], seats: Seats, shirt: Shirt) -> List<Text> {
  var lines = List<Text>()
  if shirt.marks.is_empty() { lines.push("The shirt is spotless.") }
  for friend in Friend.all.filter(friend => not patch(shirt, friend).is_empty()) {
    lines.push("On the {friend.patch}:")
    lines += patch(shirt, friend).map(layer => mark(scenes, seats, shirt, layer))
  }

  lines + picture(shirt)
}
