// Shows what some moves would lead to, when they're played on a copy of the game by the real rules.
import ./game { Game, Move }
import ./people { Friend }
import ./plans
import ./powder { Mark, carrier }
import ./prose { labeled_items }
import ./seats { Seats }
import ./shirt { Shirt, top_bonus }
import ./story
import ./timetable { clock, noon }

// With no moves, this lists the coming marks.
pub fn report(game: Game, seats: Seats, moves: [Move]) -> List<Text> {
  if moves.is_empty() { return coming_marks(game, seats) }

  planned = plans.rehearse(game, moves) catch snag { return story.refused(snag) }
  var lines: List<Text> = ["Preview, if nobody makes any other move:"]
  for played in planned.history[game.history.size..].filter(played => played.player == game.turn) {
    lines.push("  {clock(played.time).pad_start(5)}  {story.deed(planned, seats, played)}")
  }

  lines
    + changed_walks(game, planned)
    + new_trails(game, planned)
    + changed_marks(game, planned, seats)
    + [score_changes(game, planned, seats)]
}

fn coming_marks(game: Game, seats: Seats) -> List<Text> {
  coming = Shirt.at(game, noon).marks.filter(mark => mark.time > game.now)
  if coming.is_empty() { return ["No color is on its way to the shirt."] }
  mark_list("These marks will land if nobody changes a walk:", game, seats, coming)
    + ["A later throw can cover a top mark, and take {top_bonus} of its points."]
}

fn changed_walks(game: Game, planned: Game) -> List<Text> {
  Friend.all.flat_map(friend => {
    posted = game.timetable.walk_of(friend)
    var stops = List<Text>()
    for time, place in planned.timetable.walk_of(friend) {
      if place != posted[time] { stops.push("{place.title} {clock(time)}") }
    }

    if stops.is_empty() { [] } else { labeled_items("{friend.title}'s new stops: ", stops) }
  })
}

// Says whom each of the new throws would color, whether or not that leads to the shirt.
fn new_trails(game: Game, planned: Game) -> List<Text> {
  earlier = game.throws_until(noon).size
  planned.throws_until(noon)[earlier..].flat_map(throw => {
    links = planned.trail_until(throw, noon).chains[1..].map(chain => carrier(chain))
    reached = links.map(link => story.link_text(planned, link))
    label = "{throw.friend.title}'s powder reaches "
    if reached.is_empty() { ["{label}no other friend."] } else { labeled_items(label, reached) }
  })
}

fn changed_marks(game: Game, planned: Game, seats: Seats) -> List<Text> {
  before = Shirt.at(game, noon).marks
  after = Shirt.at(planned, noon).marks
  gained = after.filter(mark => not before.has(mark))
  lost = before.filter(mark => not after.has(mark))
  if gained.is_empty() and lost.is_empty() { return ["That changes nothing on the shirt."] }
  mark_list("New marks:", planned, seats, gained)
    + mark_list("Marks that no longer land:", game, seats, lost)
}

fn mark_list(heading: Str, game: Game, seats: Seats, marks: [Mark]) -> List<Text> {
  if marks.is_empty() { return [] }

  shirt = Shirt.at(game, noon)
  var lines: List<Text> = [heading]
  for mark in marks { lines += story.mark_line(game, seats, shirt, mark) }
  lines
}

fn score_changes(game: Game, planned: Game, seats: Seats) -> Text {
  scores = seats.scores(player => {
    score = Shirt.at(planned, noon).score(player)
    change = score - Shirt.at(game, noon).score(player)
    note = if change > 0 { " (+{change})" } else if change < 0 { " ({change})" } else { "" }
    "{score}{note}"
  })

  "Score at noon: {scores}."
}
