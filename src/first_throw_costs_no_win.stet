// Proves that a first throw ends the game no worse than a wait, so the rule to throw and the rule
// to win never clash. A first throw only adds marks of its player's. Those can't lower that
// player's score, or raise anyone else's.
part of rivals

proof fn first_throw_is_no_worse(game: Game, match_so_far: Match?, move: Move) {
  require is_first_throw(game, move)
  require outcome_after(game, match_so_far, :wait) returns _
  require outcome_after(game, match_so_far, move) returns _
  claim outcome_after(game, match_so_far, :wait).rank
    <= outcome_after(game, match_so_far, move).rank

  first_marks_are_no_worse(
    match_so_far,
    shirt_after(game, :wait),
    shirt_after(game, move),
    game.turn,
  )
}

proof fn first_marks_are_no_worse(
  match_so_far: Match?,
  before: Shirt,
  after: Shirt,
  player: Player,
) {
  require adds_first_marks(before, after, player)
  claim outcome_of(match_so_far, before, player).rank
    <= outcome_of(match_so_far, after, player).rank

  first_marks_only_help(before, after, player, :pink)
  first_marks_only_help(before, after, player, :green)
  first_marks_only_help(before, after, player, :blue)
}

// The player had no mark before, and the only change is that they now have some.
pub spec fn adds_first_marks(before: Shirt, after: Shirt, player: Player) -> Bool {
  before.first == after.first
    and (every mark in before.marks { after.marks.has(mark) and mark.throw.player != player })
    and every mark in after.marks { before.marks.has(mark) or mark.throw.player == player }
}

pub proof fn first_marks_only_help(before: Shirt, after: Shirt, player: Player, other: Player) {
  require adds_first_marks(before, after, player)
  claim if other == player {
    total_earned(before, other) <= total_earned(after, other)
  } else {
    total_earned(after, other) <= total_earned(before, other)
  }

  had = before.marks.filter(mark => mark.throw.player == other)
  has = after.marks.filter(mark => mark.throw.player == other)
  if other != player {
    prove after.marks.all_distinct(mark => mark)
    sum_le(has, mark => earned(after, mark), mark => earned(before, mark))
    fewer_marks_earn_less(before, has, had)
  }
}

proof fn fewer_marks_earn_less(shirt: Shirt, few: [Mark], many: [Mark]) {
  require few.all_distinct(mark => mark), every mark in few { many.has(mark) }
  claim few.sum(mark => earned(shirt, mark)) <= many.sum(mark => earned(shirt, mark))
  decreases few.size

  if few.last() is some(last) and many.find(last) is some(at) {
    fewer_marks_earn_less(shirt, few[..few.size - 1], many.without(at))
  }
}
