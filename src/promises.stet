// Proofs of the rules that compare two games, or one game at two times.
import ./game { Game, Move }
import ./powder { Mark }
import ./timetable { Time, noon }

// A preview is exact if nobody changes a walk: in two games with the same walks, a throw leaves the
// same marks, by the same chains and at the same times, whatever else is thrown in either.
pub proof fn preview_is_exact(previewed: Game, actual: Game, mark: Mark) {
  require previewed.timetable.scenes == actual.timetable.scenes
  require previewed.has_made(mark.throw) and actual.has_made(mark.throw)
  claim previewed.marks_until(noon).has(mark) == actual.marks_until(noon).has(mark)
}

// The shirt at any time has just those of the noon shirt's marks that have landed by then. So no
// mark comes off, and none lands in the past.
pub proof fn marks_land_on_time(game: Game, time: Time, mark: Mark) {
  claim game.marks_until(time).has(mark) == (game.marks_until(noon).has(mark) and mark.time <= time)

  if mark.throw.time <= time {
    powder.earlier_marks_stay(game.timetable.scenes[..noon + 1], mark.throw, time, mark)
  }
}

// No move changes the marks that have landed. Nothing calls this, since it's here for its claim. It
// can't be a proof function, because a claim can't call `Game.play`, which edits the game. So it
// makes the calls as ordinary code, and claims that it always returns true.
pub fn move_leaves_the_past(game: Game, move: Move, mark: Mark) -> Bool {
  claim result

  var after = copy game
  after.play(move) catch _ {}

  // The marks so far are traced through these scenes alone.
  prove after.timetable.scenes[..game.now + 1] == game.timetable.scenes[..game.now + 1]
  after.marks_until(game.now).has(mark) == game.marks_until(game.now).has(mark)
}
