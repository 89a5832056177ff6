// A morning's rules: whose turn it is, which moves they may make, and what's on the shirt.
import ./people { Friend, Player, position }
import ./powder { Mark, Throw, Trail, is_true_mark, last_link }
import ./timetable { Scene, Time, Timetable, is_delayed, is_diverted, noon, only_reroutes }
import ./town { Place, distance }

pub table Supply | allowance: Int {
  powder         | 3
  sweets         | 2
  invitations    | 2
}

pub type Move = throw(Friend) | sweets(Friend) | invite(Friend, Place) | wait

pub fn Move.supply(self) -> Supply? {
  claim (result == :powder) == (self is :throw(_))
  claim (result == :sweets) == (self is :sweets(_))
  claim (result == :invitations) == (self is :invite(_, _))

  match self {
    :throw(_) => :powder
    :sweets(_) => :sweets
    :invite(_, _) => :invitations
    :wait => none
  }
}

// Returns the friend whom the player has to run over to.
pub fn Move.friend(self) -> Friend? {
  claim if self is :throw(friend) | :sweets(friend) | :invite(friend, _) { result == friend }

  match self {
    :throw(friend) | :sweets(friend) | :invite(friend, _) => friend
    :wait => none
  }
}

pub data Played { player: Player, time: Time, move: Move }

pub type Refusal =
  | game_over
  | used_up(Supply)
  | in_sight(Friend)
  | busy(Friend)
  | not_next_door(Friend)
  | going_anyway(Friend, Place)

// The uncle keeps watch over his own place, and those that are one street away.
pub fn is_in_sight(scene: Scene, friend: Friend) -> Bool {
  distance(scene.place_of(friend), scene.uncle) <= 1
}

// The color isn't stored. It's traced from the history's throws through the timetable.
pub type Game {
  pub readonly timetable: Timetable,
  pub readonly first: Player,  // This player begins every turn.
  pub readonly now: Time,
  pub readonly turn: Player,
  pub readonly history: List<Played>,
}
  claim every played in @history { played.time <= @now }
  // In each turn the players have made one move each, in their order, and none after noon.
  claim @history.size == 3 * @now + position(@turn, @first) and @history.size <= 3 * noon
  claim every at, played in @history { 3 * played.time + position(played.player, @first) == at }
  // No player has been within one street of the uncle.
  claim every played in @history {
    scene = @timetable.scenes[played.time]
    if played.move.friend() is some(friend) {
      distance(scene.friends[Int(friend)], scene.uncle) > 1
    }
  }
  // A friend and a time belong to one move at most, so a chain's first link names a single throw.
  claim every i in 0..@history.size {
    every j in 0..i {
      if @history[i].time == @history[j].time and @history[i].move.friend() is some(friend) {
        @history[j].move.friend() != friend
      }
    }
  }
  // Nobody has spent more than everyone was given.
  claim every player: Player {
    every supply: Supply {
      @history.count(played => played.player == player and played.move.supply() == supply)
        <= supply.allowance
    }
  }

pub fn Game.new(timetable: Timetable, first: Player = :pink) -> Game {
  claim result.history.is_empty() and result.timetable.scenes == timetable.scenes
  claim result.first == first

  Game { timetable, first, now: 0, turn: first, history: [] }
}

pub fn Game.is_over(self) -> Bool { @now == noon }

pub fn Game.order(self) -> List<Player> { [@first, @first.next(), @first.next().next()] }

pub fn Game.scene(self) -> Scene { @timetable.scenes[@now] }

pub fn Game.left(self, player: Player, supply: Supply) -> Int {
  spent = @history.count(played => played.player == player and played.move.supply() == supply)
  supply.allowance - spent
}

pub fn Game.is_busy(self, friend: Friend) -> Bool {
  @history.any(played => played.time == @now and played.move.friend() == friend)
}

// The rules for a move, with their numbers written out, so that a slip in `Supply` shows too.
pub spec fn Game.allows(self, move: Move) -> Bool {
  if @now >= 10 { return false }

  match move {
    :wait => true
    :throw(friend) => @can_approach(friend)
      and @history.count(played => played.player == @turn and played.move is :throw(_)) < 3
    :sweets(friend) => @can_approach(friend)
      and @history.count(played => played.player == @turn and played.move is :sweets(_)) < 2
    :invite(friend, place) => @can_approach(friend)
      and @history.count(played => played.player == @turn and played.move is :invite(_, _)) < 2
      and distance(@timetable.scenes[@now].friends[Int(friend)], place) == 1
      and @timetable.scenes[@now + 1].friends[Int(friend)] != place
  }
}

// The friend is two streets or more from the uncle, and nobody has approached them this turn.
spec fn Game.can_approach(self, friend: Friend) -> Bool {
  scene = @timetable.scenes[@now]
  distance(scene.friends[Int(friend)], scene.uncle) >= 2 and every played in @history {
    if played.time == @now and played.move is :throw(other) | :sweets(other) | :invite(other, _) {
      other != friend
    }
  }
}

// Says why the player whose turn it is may not make the move, or returns none if they may.
pub fn Game.refusal(self, move: Move) -> Refusal? {
  claim (result is none) == @allows(move)

  if @is_over() { return :game_over }
  if move.supply() is some(supply) and @left(@turn, supply) == 0 { return :used_up(supply) }

  friend = try move.friend()
  if is_in_sight(@scene(), friend) { return :in_sight(friend) }
  if @is_busy(friend) { return :busy(friend) }
  if move is :invite(_, place) {
    if distance(@scene().place_of(friend), place) != 1 { return :not_next_door(friend) }
    if @timetable.scenes[@now + 1].place_of(friend) == place { return :going_anyway(friend, place) }
  }

  none
}

// Makes a move for the player whose turn it is. After the last player's, the clock moves on.
pub fn Game.play(edit self, move: Move) {
  claim succeeds == (old self).allows(move)
  claim fails == ((old self).refusal(move) is not none)
  claim if fails { identical(self, old self) }
  claim if succeeds {
    @history == old @history + [Played { player: old @turn, time: old @now, move }]
  }

  claim @now >= old @now and @first == old @first
  claim match move {
    :throw(_) | :wait => @timetable.scenes == old @timetable.scenes
    :sweets(friend) | :invite(friend, _) =>
      only_reroutes(old @timetable.scenes, @timetable.scenes, friend, old @now)
  }

  claim if succeeds and move is :sweets(friend) {
    is_delayed(old @timetable.scenes, @timetable.scenes, friend, old @now)
  }

  claim if succeeds and move is :invite(friend, place) {
    is_diverted(old @timetable.scenes, @timetable.scenes, friend, old @now, place)
  }

  if @refusal(move) is some(reason) { fail reason }

  match move {
    :sweets(friend) => @timetable.delay(friend, @now)
    :invite(friend, place) => @timetable.divert(friend, @now, place)
    :throw(_) | :wait => {}
  }

  @history.push(Played { player: @turn, time: @now, move })
  @turn = @turn.next()
  if @turn == @first { @now += 1 }
}

pub spec fn Game.has_made(self, throw: Throw) -> Bool {
  @history.has(Played { player: throw.player, time: throw.time, move: :throw(throw.friend) })
}

// Within a turn, the players throw in their order.
pub spec fn is_older(throw: Throw, other: Throw, first: Player) -> Bool {
  throw.time < other.time
    or (throw.time == other.time and position(throw.player, first) < position(other.player, first))
}

// The marks on each patch come from different throws, oldest first.
pub spec fn is_oldest_first(marks: [Mark], first: Player) -> Bool {
  every j in 0..marks.size {
    every i in 0..j {
      if last_link(marks[i].chain).friend == last_link(marks[j].chain).friend {
        is_older(marks[i].throw, marks[j].throw, first)
      }
    }
  }
}

// Lists the throws that were made by that time, oldest first.
pub fn Game.throws_until(self, time: Time) -> List<Throw> {
  claim every j in 0..result.size {
    every i in 0..j { is_older(result[i], result[j], @first) }
  }

  @history.filter_map(played => {
    :throw(friend) = played.move else return none
    if played.time <= time {
      Throw { player: played.player, friend, time: played.time }
    } else {
      none
    }
  })
}

// Follows a throw up to that time. The scenes after it aren't even passed in.
pub fn Game.trail_until(self, throw: Throw, time: Time) -> Trail {
  require throw.time <= time
  claim powder.has_one_mark_each(result.marks)

  proof powder.nothing_repeats(@timetable.scenes[..time + 1], throw)
  powder.trace(@timetable.scenes[..time + 1], throw)
}

// Lists the marks that are on the shirt at that time. A time after `now` gives a forecast.
pub fn Game.marks_until(self, time: Time) -> List<Mark> {
  // Each mark comes from a throw that its player really made, along meetings that really happen.
  claim every mark in result {
    @has_made(mark.throw) and mark.time <= time and is_true_mark(@timetable.scenes, mark)
  }

  // A throw's marks depend on nothing but that throw and the walks up to this time.
  claim every mark: Mark {
    result.has(mark)
      == (@has_made(mark.throw)
        and mark.throw.time <= time
        and powder.trace(@timetable.scenes[..time + 1], mark.throw).marks.has(mark))
  }

  claim is_oldest_first(result, @first)

  // The lemmas in promises.stet need to know that these calls were made.
  claim every throw: Throw {
    if @has_made(throw) and throw.time <= time {
      powder.trace(@timetable.scenes[..time + 1], throw) returns _
    }
  }

  var marks = List<Mark>()
  throws = @throws_until(time)
  for at, throw in throws {
    invariant is_oldest_first(marks, @first)
    invariant every done in throws[..at] {
      powder.trace(@timetable.scenes[..time + 1], done) returns _
    }

    invariant every mark in marks { throws[..at].has(mark.throw) }
    invariant every mark: Mark {
      marks.has(mark)
        == (throws[..at].has(mark.throw)
          and powder.trace(@timetable.scenes[..time + 1], mark.throw).marks.has(mark))
    }

    marks += @trail_until(throw, time).marks
  }

  marks
}

// Says whether a throw, made or not, marks the shirt by noon on the walks as they stand.
pub fn Game.would_mark(self, throw: Throw) -> Bool {
  not @trail_until(throw, noon).marks.is_empty()
}
