// Proves that a first throw ends the game no worse than a wait, so the rule to throw and the rule
// to win never clash.
part of rivals

proof fn first_throw_is_no_worse(game: Game, contest: Match?, move: Move) {
  require is_first_throw(game, move)
  require outcome_after(game, contest, :wait) returns _
  require outcome_after(game, contest, move) returns _
  claim outcome_after(game, contest, :wait).rank <= outcome_after(game, contest, move).rank

  first_marks_are_no_worse(contest, shirt_after(game, :wait), shirt_after(game, move), game.turn)
}

proof fn first_marks_are_no_worse(contest: Match?, before: Shirt, after: Shirt, player: Player) {
  require shirt.adds_first_marks(before, after, player)
  claim outcome_of(contest, before, player).rank <= outcome_of(contest, after, player).rank

  shirt.first_marks_only_help(before, after, player, :pink)
  shirt.first_marks_only_help(before, after, player, :green)
  shirt.first_marks_only_help(before, after, player, :blue)
}
