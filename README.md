# The Last White Shirt

A Holi contest for the terminal, played in whole lines. Uncle Om has bet that he can cross town with his shirt still white, and he lets no player near him. So you color one of his friends, whose walks are posted, and the powder travels from embrace to embrace until it reaches him. Longer chains score more. Two rivals, who may be computers or people at the same keyboard, cover your marks and reroute your friends. A game has ten turns, and ends with the shirt and the chain behind each mark.

## Playing

    stet build
    tmp/main                # a new morning
    tmp/main --morning 12   # the same walks each time
    tmp/main --pink priya --green sam --blue gentle --match

The game begins by printing its rules. On morning 12, you could type:

    meetings
    preview throw hari, invite chitra hall
    throw hari, invite chitra hall

The last line is a plan. It throws on Hari at 9:30 and invites Chitra at 9:45, and you're next asked at 10:00.

| Type | To |
|-|-|
| `throw asha` | color Asha (three times a game) |
| `sweets asha` | keep her where she is for a turn (twice) |
| `invite asha well` | send her down one street to the Well (twice) |
| `wait` | let the turn go by |
| `done` | wait now, and for the rest of the morning |
| `MOVE, MOVE, …` | play a plan: the first move now, and one in each of your next turns |
| `preview MOVE, MOVE, …` | see what your next moves would do, or with no moves, which marks are coming |
| `meetings`, `hint`, `shirt`, `look`, `help`, `quit` | do those, without taking a turn |

**Plans.** A plan may hold `throw`, `sweets`, `invite` and `wait`. If its preview would be refused, none of it is played. Everyone else moves as usual in between, and the game tells of a planned move only once it's made.

Your plan stops just before a move that has become illegal, or a throw that marked the shirt in the plan's preview and now wouldn't, even with the rest of the plan. That costs nothing: the rest is dropped, and you're told why and asked. You may still type a throw that has lost its marks. Every other legal planned move is made, even for fewer points than its preview showed. The notice names the move whose turn has come, and anyone at the screen can read it. They can also read the line that you typed.

**Seats.** `--pink WHO`, `--green WHO` and `--blue WHO` say who plays each color. WHO is a person's name of 1 to 8 letters, or a computer: `sharp` plans chains and spoils them, and `gentle` only throws on a friend who is about to meet Uncle Om. The computers are Tara in pink, Meera in green and Kabir in blue. By default pink is You, and the others are sharp. Each person is asked by name, and `preview` and `hint` serve whoever is asked. `quit` stops the game for everyone.

**Sharp computers and hints.** A hint is what a sharp computer would do in your place. Until it has thrown once that morning, it doesn't wait while a throw would mark the shirt on the walks as they stand. Nobody can know what the others will do, so a player can still score nothing, or end with powder left. But the game's very last move is certain, and there it wins if any move does, or else shares the win if it can. In a match that's the last move of the third morning, and the win is the match's.

**A match.** `--match` plays three mornings in a row, so that each player goes first once. The highest total wins.

On a terminal it prints in color, unless `NO_COLOR` is set.

## What's proved

These hold of the game's state, for every morning, whoever plays it and in whichever order. None of them is about the printed text, or about how a typed line is read. Those are only tested.

**Color**
- Each mark comes from a throw that its player made, and no two throws are on the same friend at the same time. In the mark's chain, each person got the color later than the one before, within three turns, and when both were in the same place.
- A throw colors its friend, and a wet friend colors every friend they meet who hasn't had that throw, by the longest chain on offer. A friend takes each throw only once. The first time that they meet Uncle Om while it's wet, they leave one mark, and never a second with that throw.
- If nobody changes a walk, a throw leaves exactly the marks that were forecast for it, by the same chains and at the same times, whatever else is thrown. A later throw can still cover a mark and take its bonus.

**Scores**
- The top mark on a patch is the one that landed last, or the newest throw's if several landed together.
- A player scores 2 for each friend in each of their marks' chains, and 3 for each top mark. No mark counts twice. The players with the highest score win, and no player wins if the shirt stays white.

**Moves**
- A move is accepted exactly when the rules allow it, and a refused move changes nothing. No player spends more than their supplies, and the computers choose only legal moves.
- The players each move once a turn, for ten turns, going round pink, green, blue from whoever is first that morning.
- A gentle computer picks the first friend, alphabetically, whom it may throw on and who meets Uncle Om within three turns. If there's none, it waits. That a `gentle` seat gets this computer is only tested.
- A sharp computer never waits with all its powder while a legal throw would mark the shirt. On the game's very last move, it ends with more points than both the others if any legal move does, or else level with the leader, above 0, if any does. In a match those points are the totals. Working out each move's final points is only tested, as is that a `sharp` seat and a hint get this computer's move, for the right match.
- No move changes where anyone has been, or which marks have landed, and no mark comes off as time passes.
- No player approaches a friend within one street of Uncle Om, and no move changes his walk.

**Typed lines and plans**
- Typing a legal move makes that move, for the person whose turn it is.
- An accepted plan's first move is made at once. The rest are made in that person's next turns, one in each, without asking. That the right plans are accepted is only tested.
- A plan stops early only when its next move is illegal at its turn, or is a throw that's found to have lost all its marks. Then the rest of it is dropped, and that person is asked.
- The step that makes a plan's later moves never makes a throw that's found to have lost all its marks. Finding those throws is only tested, as is that every later move goes through that step.
- `done` makes that person wait for the rest of the morning, and they aren't asked again in it.
- No move is made for a person unless they typed it, planned it or are done.
- Any other line leaves the game and the plans as they were, and no line but `quit` ends a morning early.

**Walks**
- Sweets and invitations change only that friend's walk, and nobody ever walks more than one street in a turn.
- Sweets make the rest of a walk one turn late. An invited friend goes to the place named, and is back on their walk from the first stop that they can reach in time. If there's none, each turn takes them a street nearer to its end.

**Matches**
- Pink goes first on a match's first morning, green on the second and blue on the third. Only a morning that was played to noon counts.
- After each morning, a player's total is the sum of their scores so far. The players with the highest total win, and no player wins if every shirt stayed white.

## What's checked each time a morning is made

- Its walks follow the streets.
- Before any move changes a walk, at least five friends meet Uncle Om, and a throw from out of his sight reaches him through at least four. Walks are drawn until some pass, and it's proved that no others are used. That the drawing ends is only tested.

## What's only tested

- **Printed previews.** A test draws a game, its seats, whose turn it is and a plan of up to ten turns, plays the plan, and compares every word of its preview with what happened: the moves, the new stops, whom the powder reaches, the new and lost marks, and the scores. Others check where a plan is refused, that the ending prints each previewed chain whatever is thrown afterward, and that a previewed mark's points change only as the preview warned.
- **That a plan prints what its moves would, and tells of no move before its turn.** A test plays a drawn morning twice, once by plans, some of which get spoiled, and once by the same moves a turn at a time. It compares every word of the story, the ending, and the boards, previews and hints of whoever is asked. Another checks that a plan is refused in its preview's words. The code for boards, previews, hints and computers is never given anyone else's plan.
- **Which planned throws have lost their marks.** The test of drawn plans works that out for itself, and expects a stop at just those.
- **That a seat changes no rule.** The code for the rules is never told who sits where. A test plays a morning with drawn seats, has three people type the same moves, and compares the shirts and scores.
- **That each seat is played by whoever was chosen for it,** and that the prompt names the person whose turn it is. Both are compared on drawn games.
- **The course of a match:** its morning numbers, the printed orders, totals and winner, and the question between mornings. These have examples.
- **The rest of the printed text.** The `shirt` command, the ending, each turn's story, the map, the walks, the standings, the meetings and a hint's reason to wait are compared with the state of drawn games. The excuses, verdicts, other hints, line widths and terminal colors have examples.
- **How many streets apart two places are.** The proofs use the same distances as the game. A test compares each pair with the drawn map.
- **Reading commands and seats,** and that Uncle Om walks from the Gate to the Ghat.
- **How the sharp computers and the hints choose.** On drawn games, they weigh every legal move, make the throw that they like best when they may not wait, and wait in place of a scoring throw only if all their powder could score later. Each very last move is compared with the winners that every legal move would give, in single mornings and in close matches. The rest of their skill has only examples.
- **That the program doesn't crash or hang.** The proofs cover only calls that return.
