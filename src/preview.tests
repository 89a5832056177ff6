import ./ending
import ./rivals
import ./samples { relay_after, wait_until }
import ./setup

test "a throw's preview shows whom it reaches, its marks and the score" {
  expect report(relay_after([]), [:throw(:asha)]) == [
    "Preview, if nobody makes any other move:",
    "   9:30  You throw pink on Asha at the Pond.",
    "Asha's powder reaches Bilal (Park 10:00), Chitra (Pond 10:30)",
    "New marks:",
    "  top   pink   9  You > Asha (Pond 9:30) > Bilal (Park 10:00)",
    "                  > Chitra (Pond 10:30) > shirt (Dome 11:15)",
    "Score at noon: You 9 (+9), Meera 0, Kabir 0.",
  ]
}

test "a plan's preview shows the changed walk, and the marks that it stops" {
  game = relay_after([:wait, :throw(:asha), :wait])
  expect report(game, [:wait, :invite(:bilal, :mill)]) == [
    "Preview, if nobody makes any other move:",
    "   9:45  You wait.",
    "  10:00  You invite Bilal down the street to the Mill.",
    "Bilal's new stops: Mill 10:15, Park 10:30, Fort 10:45",
    "Marks that no longer land:",
    "  top   green  9  Meera > Asha (Pond 9:30) > Bilal (Park 10:00)",
    "                  > Chitra (Pond 10:30) > shirt (Dome 11:15)",
    "Score at noon: You 0, Meera 0 (-9), Kabir 0.",
  ]
}

test "a plan is refused at its first illegal move" {
  expect report(relay_after([]), [:wait, :wait, :throw(:dev)]).join(" ")
    == "\"throw dev\" won't work at 10:00. Dev is too near Uncle Om, who would see you coming."
  expect report(relay_after([]), List.filled(11, Move.wait))[0]
    .starts_with("\"wait\" won't work at 12:00.")
}

test "with no plan, it lists the marks that have yet to land" {
  var game = relay_after([:throw(:asha), :throw(:dev)])
  wait_until(edit game, 2)
  expect report(game, []).size == 3 and report(game, [])[1].contains("pink")
  wait_until(edit game, 7)
  expect report(game, []) == ["No color is on its way to the shirt."]
}

// Plays the legal ones among the moves, and waits in place of the others.
fn play_freely(edit game: Game, moves: [Move]) {
  for move in moves {
    if not game.is_over() {
      game.play(if game.refusal(move) is none { move } else { :wait })
    }
  }
}

// Reads the printed chains, without their layers and points, which a later throw may change.
fn printed_chains(lines: [Text]) -> List<Text> {
  var chains = List<Text>()
  for line in lines {
    if line.starts_with("Marks that no longer land") { break }
    if line.starts_with("  top ") or line.starts_with("  under ") {
      chains.push(line[18..])
    } else if line.trim_start().starts_with("> ") {
      chains[chains.size - 1].add(line[17..])
    }
  }

  chains
}

test "the ending prints each previewed chain, whatever is thrown afterward" (
  morning: u8,
  opening: [Move; 6],
  later_throws: [Friend; 24],
) {
  var game = Game(setup.morning(morning))
  play_freely(edit game, opening)
  move = rivals.choose(game)
  previewed = printed_chains(report(game, [move]))
  game.play(move)
  coming = printed_chains(report(game, []))
  play_freely(edit game, later_throws.map(friend => Move.throw(friend)))

  expect game.is_over()
  ended = printed_chains(ending.finale(game))
  expect ended.size == game.marks_until(noon).size
  for chain in previewed + coming { expect ended.has(chain) }
}
