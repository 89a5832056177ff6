// The words that the tests expect the game to print. This shares no code with the modules that
// print, so that a slip in one of those shows.
import ./game { Move }
import ./people { Player }
import ./powder { Link, Mark }
import ./shirt { Shirt }
import ./timetable { Scene, clock }

// Joins the lines' words by single spaces, so that it doesn't matter where a line was wrapped.
pub fn unwrapped(lines: [Text]) -> Text { lines.join(" ").words().list().join(" ") }

pub fn deed(scene: Scene, player: Player, move: Move) -> Text {
  (verb, rest) = match move {
    :throw(friend) =>
      ("throw", " {player.color} on {friend.title} at the {scene.place_of(friend).title}")
    :sweets(friend) => ("keep", " {friend.title} at the {scene.place_of(friend).title} with sweets")
    :invite(friend, place) => ("invite", " {friend.title} down the street to the {place.title}")
    :wait => ("wait", "")
  }

  if player is :you { "You {verb}{rest}." } else { "{player.title} {verb}s{rest}." }
}

pub fn stop(scenes: [Scene], link: Link) -> Text {
  "{link.friend.title} ({scenes[link.time].place_of(link.friend).title} {clock(link.time)})"
}

pub fn mark(scenes: [Scene], shirt: Shirt, mark: Mark) -> Text {
  player = mark.throw.player
  layer = if shirt.is_on_top(mark) { "top" } else { "under" }
  chain = mark.chain.map(link => stop(scenes, link)).join(" > ")
  landing = "shirt ({scenes[mark.time].uncle.title} {clock(mark.time)})"
  "{layer} {player.color} {shirt.points(mark)} {player.title} > {chain} > {landing}"
}
