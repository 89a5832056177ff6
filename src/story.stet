// Tells what the players did, what they couldn't do, and where their colors went.
import ./commands
import ./game { Game, Played, Refusal }
import ./people { Friend, uncle }
import ./plans { Setback, Snag }
import ./powder { Link, Mark, carrier }
import ./prose { labeled, labeled_steps, listing, paragraph }
import ./seats { Seats }
import ./shirt { Shirt }
import ./timetable { Scene, Time, clock }

// Tells the moves after the first `told`, and the embraces that followed each turn. A blank line
// ends each turn's part.
pub fn since(game: Game, seats: Seats, told: Size) -> List<Text> {
  var lines = List<Text>()
  for turn in game.history[told..].chunks_by(played => played.time) {
    lines += turn.map(played => deed(game, seats, played))
    next = turn[0].time + 1
    if next <= game.now {
      lines.push("The clock moves on to {clock(next)}.")
      for embrace in embraces(game, next) { lines += labeled("  ", embrace) }
    }

    lines.push("")
  }

  lines
}

pub fn deed(game: Game, seats: Seats, played: Played) -> Text {
  player = played.player
  scene = game.timetable.scenes[played.time]
  who = seats.name(player)
  s = if seats.of(player) is :you { "" } else { "s" }
  match played.move {
    :throw(friend) =>
      "{who} throw{s} {player.color} on {friend.title} at the {scene.place_of(friend).title}."
    :sweets(friend) =>
      "{who} keep{s} {friend.title} at the {scene.place_of(friend).title} with sweets."
    :invite(friend, place) => "{who} invite{s} {friend.title} down the street to the {place.title}."
    :wait => "{who} wait{s}."
  }
}

pub fn excuse(scene: Scene, refusal: Refusal) -> Text {
  match refusal {
    :game_over => "That would be after noon, when the contest is over."
    :used_up(supply) => "You have no {supply.name} left."
    :in_sight(friend) => "{friend.title} is too near {uncle}, who would see you coming."
    :busy(friend) => "{friend.title} is busy with another player this turn."
    :not_next_door(friend) => {
      here = scene.place_of(friend)
      ways = listing(here.neighbors().map(place => "the {place.title}"))
      "{friend.title} is at the {here.title}, where the streets lead to {ways}."
    }
    :going_anyway(friend, place) => "{friend.title} is going to the {place.title} anyway."
  }
}

// Says why a preview is refused. A plan is refused in the same words.
pub fn refused(snag: Snag) -> List<Text> { paragraph(snag_text(snag)) }

pub fn plan_stopped(setback: Setback) -> List<Text> {
  reason = match setback {
    :illegal(snag) => snag_text(snag)
    :lost_marks(move) => "\"{commands.spelling(move)}\" would no longer mark the shirt."
  }

  paragraph("{reason} Your plan stops here.")
}

fn snag_text(snag: Snag) -> Text {
  reason = excuse(snag.scene, snag.refusal)
  "\"{commands.spelling(snag.move)}\" won't work at {clock(snag.time)}. {reason}"
}

// Tells of the embraces at this time that passed a color on, or marked the shirt.
pub fn embraces(game: Game, time: Time) -> List<Text> {
  scene = game.timetable.scenes[time]
  var lines = List<Text>()
  for (giver, taker), colors in passes(game, time) {
    place = scene.place_of(taker).title
    lines.push("{place}: {giver.title} passes {listing(colors)} to {taker.title}.")
  }

  shirt = Shirt.at(game, time)
  for friend in scene.friends_at(scene.uncle) {
    var colors = List<Text>()
    for mark in shirt.layers(friend).filter(mark => mark.time == time) {
      colors.push_unique(mark.throw.player.color)
    }

    stain = if colors.is_empty() { "no mark." } else { "{listing(colors)} on his {friend.patch}!" }
    lines.push("{scene.uncle.title}: {friend.title} embraces {uncle} and leaves {stain}")
  }

  lines
}

// Finds the colors that passed at this time, by who gave them to whom.
fn passes(game: Game, time: Time) -> Map<(Friend, Friend), List<Text>> {
  var colors = Map<(Friend, Friend), List<Text>>()
  for throw in game.throws_until(time) {
    for chain in game.trail_until(throw, time).chains {
      if chain.size == 1 or carrier(chain).time != time { continue }
      pair = (chain[chain.size - 2].friend, carrier(chain).friend)
      colors.get_or_insert(pair, []).push_unique(throw.player.color)
    }
  }

  colors
}

// Gives a mark's points on this shirt, and its chain from the player's throw.
pub fn mark_line(game: Game, seats: Seats, shirt: Shirt, mark: Mark) -> List<Text> {
  layer = if shirt.is_on_top(mark) { "top" } else { "under" }
  points = "{shirt.points(mark)}".pad_start(2)
  label = "  {layer.pad_end(6)}{mark.throw.player.color.pad_end(6)}{points}  "

  var steps: List<Text> = [seats.name(mark.throw.player)]
  for link in mark.chain { steps.push("> {link_text(game, link)}") }
  steps.push("> shirt ({game.timetable.scenes[mark.time].uncle.title} {clock(mark.time)})")
  labeled_steps(label, steps)
}

// Names a friend, with where and when they got a color.
pub fn link_text(game: Game, link: Link) -> Text {
  place = game.timetable.scenes[link.time].place_of(link.friend)
  "{link.friend.title} ({place.title} {clock(link.time)})"
}
