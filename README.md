# The Last White Shirt

This is a Holi game for the terminal, played by typing whole lines. Uncle Om has bet that he can cross town by noon with his shirt still white, and he lets no player near him. So you throw colored powder on one of his friends, whose walks are posted, and it travels from embrace to embrace until it reaches him. Two rivals try to do the same, and to spoil your chains. They may be computers, or people at the same keyboard.

## The rules

A game is one morning of ten turns, from 9:30 to noon. In each turn pink, green and blue make one move each. Then everyone walks on, and those who meet embrace.

Powder stays wet on a friend for three turns. In that time it passes to each friend they meet, who carries it for three turns more. A wet friend who meets Uncle Om marks his shirt. You can't approach a friend who is with him or one street from him, or one whom another player has approached this turn.

A mark scores 2 for each friend in its chain. Each friend has their own patch of the shirt, where later marks cover earlier ones, and the top mark scores 3 more. The highest score wins, and a tie is shared. If the shirt is still white at noon, Uncle Om wins.

## Playing a morning

Build the game with Stet, and start morning 12. A morning's number always gives the same walks, and without `--morning` the game picks one.

    stet build
    tmp/main --morning 12

The game prints its rules and then the board, of which this is a part. The map shows people by their first letters. In the walks, `*` means that friends meet, and `!` means that a friend meets Uncle Om.

    == 9:30, turn 1 of 10 ========================================================
      Gate:U -------- Well ---------- Mill ---------- Park:D -------- Fort:A
      |               |               |               |               |
      Farm:B -------- Neem ---------- Chai ---------- Hall:H -------- Pond:E
      |               |               |               |               |
      Kiln:F -------- Bank:G -------- Mela ---------- Dome ---------- Ghat:C

               9:30  9:45  10:00 10:15 10:30 10:45 11:00 11:15 11:30 11:45 12:00
      Asha     Fort  Park* Mill* Mill  Chai  Chai! Neem  Bank  Kiln  Farm  Gate
      Bilal    Farm  Kiln* Kiln! Farm* Farm  Gate  Well  Mill  Park  Fort  Pond
      ...
      Gita     Bank  Kiln* Farm  Farm* Neem! Chai! Chai  Hall  Pond  Ghat  Dome
      Hari     Hall  Park* Mill* Chai* Hall  Pond  Ghat  Dome  Hall! Park  Fort
      Uncle Om Gate  Farm  Kiln! Bank! Neem! Chai! Mill! Park! Hall! Dome! Ghat!

You play pink. Bilal meets Uncle Om at 10:00, but he's too near him to approach. Gita meets Bilal at 9:45, so type `preview throw gita` to see what coloring her would do.

    Preview, if nobody makes any other move:
       9:30  You throw pink on Gita at the Bank.
    Gita's powder reaches Bilal (Kiln 9:45)
    New marks:
      top   pink   7  You > Gita (Bank 9:30) > Bilal (Kiln 9:45)
                      > shirt (Kiln 10:00)
    Score at noon: You 7 (+7), Meera 0, Kabir 0.

Type `throw gita` to make that move, and then `done` to wait out the morning. The game ends with the chain behind each mark, a picture of the shirt, and the scores.

    Final score: You 7, Meera 63, Kabir 71.

| Type | To |
|-|-|
| `throw asha` | color Asha (three times a morning) |
| `sweets asha` | keep her where she is for a turn (twice) |
| `invite asha well` | send her down one street to the Well (twice) |
| `wait` | let the turn go by |
| `done` | wait now, and for the rest of the morning |
| `MOVE, MOVE, …` | play a plan: the first move now, and one in each of your next turns |
| `preview MOVE, MOVE, …` | see what your next moves would do, or with no moves, which marks are coming |
| `meetings`, `hint`, `shirt`, `look`, `help`, `quit` | do those, without taking a turn |

On a terminal the game prints in color, unless `NO_COLOR` is set.

## More ways to play

### Seats and matches

    tmp/main --pink priya --green sam --blue gentle --match

`--pink`, `--green` and `--blue` say who plays each color. Give a person's name of 1 to 8 letters, or a computer. A `sharp` one plans chains and spoils them, and a `gentle` one only throws on a friend who is about to meet Uncle Om. The computers are Tara in pink, Meera in green and Kabir in blue. By default pink is You, and the others are sharp. Each person is asked by name, and `preview` and `hint` serve whoever is asked. `quit` stops the game for everyone.

`--match` plays three mornings in a row, each with a white shirt and fresh supplies, and each player goes first in one. The highest total wins, and a tie is shared. Uncle Om wins if all three shirts stay white.

### Plans

A plan is several moves on one line. On morning 12, `throw hari, invite chitra hall` throws at 9:30 and invites at 9:45, and you're next asked at 10:00. A plan may hold `throw`, `sweets`, `invite` and `wait`. If its preview would be refused, none of it is played, and once it has begun you can't change it. Everyone else moves as usual in between, and the game tells of a planned move only once it's made.

Your plan stops just before a move that has become illegal, or a legal throw that marked the shirt in the plan's preview and now wouldn't. To judge that, the game supposes that everyone else waits, and that the rest of your plan is played as far as it's legal. Stopping costs nothing: the rest is dropped, and you're told why and asked in that same turn. You may still type a throw that has lost its marks. Every other legal planned move is made, even for other marks or fewer points than its preview showed.

The notice that a plan has stopped names the move whose turn has come, and never a later one. Anyone at the screen can read it, and they can also read the line that you typed.

### Sharp computers and hints

A hint is what a sharp computer would do in your place. Until it has thrown once that morning, it doesn't wait while a throw would mark the shirt on the walks as they stand. It makes the one of those throws that it likes best, unless it prefers sweets or an invitation. Nobody can know what the others will do, so a player can still score nothing, or end with powder left.

But the game's very last move is certain. There it picks its favorite among the moves that win, or else among those that share the win, if there are any. A white shirt isn't a shared win. In a match that's the last move of the third morning, and the win is the match's, though the hint's preview shows only that morning's scores.

## What's proved

`stet prove` shows that these rules hold of the game's state, for every morning, whoever plays it and in whichever order. None of them is about the printed text.

- **Color follows real meetings.** Each mark traces to one throw that its player made. Each person in its chain got the color later than the one before, within three turns, and when both were in the same place.
- **No meeting is missed.** A throw colors its friend, and a wet friend colors every friend they meet who hasn't had that throw, by the longest chain on offer. A friend takes each throw only once, and leaves one mark with it, the first time that they meet Uncle Om while it's wet.
- **A forecast is exact.** If nobody changes a walk, a throw leaves just the marks that were forecast for it, by the same chains and at the same times. A later throw can still cover a mark and take its 3 points.
- **The past stays as it was.** No move changes where anyone has been, or which marks have landed, and no mark comes off as time passes.
- **The scores and the winners follow the rules above.** The top mark on a patch is the one that landed last, or the newest throw's if several landed together.
- **A move is accepted exactly when the rules allow it,** and a refused move changes nothing. The players move once each in each of ten turns, going round pink, green, blue from whoever is first. No player overspends, approaches a friend within one street of Uncle Om, or changes his walk.
- **Sweets and invitations change only that friend's walk,** and nobody ever walks more than one street in a turn. Sweets make the rest of a walk one turn late. An invited friend goes to the place named, and is back on their walk from the first stop that they can reach in time. If there's none, each turn takes them a street nearer to its end.
- **People make only their own moves.** A line that's read as a legal move makes it for the person who was asked, and no move is made for a person unless they typed it, planned it or are done. Whoever is done waits until noon, and isn't asked again that morning. A line that isn't a legal move, an accepted plan or `done` leaves the game and the plans as they were, and no line but `quit` ends a morning early.
- **An accepted plan is followed,** one move a turn from now on, without asking. It stops early only at a move that's illegal at its turn, or a throw that the game finds to have lost all its marks. Then the rest is dropped, and that person is asked. The step that makes a plan's later moves never makes such a throw.
- **The computers choose only legal moves.** The gentle one picks the first friend, alphabetically, whom it may throw on and who meets Uncle Om within three turns, and otherwise waits.
- **The sharp computer never waits with all its powder** while a legal throw would mark the shirt. On the very last move, by the final points that it works out for each legal move, it ends ahead of both the others if it can, or else level with the leader, above 0, if it can. In a match those points are the totals.
- **A match adds up.** Pink goes first on its first morning, green on the second and blue on the third, and only a morning that was played to noon counts. A total is the sum of that player's scores. The players with the highest total win, and none does if every shirt stayed white.

Two more rules are checked each time that a morning is made, and it's proved that no morning is used without passing. Its walks follow the streets. And as they're posted, at least five friends meet Uncle Om, and a throw from out of his sight reaches him through at least four.

## What's only tested

`stet test --scripts` tries these on examples, and most of them on randomly drawn games too. They aren't proved.

- **The printed text is right.** Previews, boards, the story and the ending are compared word for word with what happens in drawn games. The excuses, verdicts, line widths, terminal colors and the course of a match have examples.
- **Commands and seats are read correctly.** Each seat gets the person or computer that was chosen for it, a hint is the sharp computer's move for the right match, and who sits where changes no rule.
- **The right plans are accepted, and the right throws are found to have lost their marks.** Every later move of a plan goes through the step that looks for those.
- **A plan prints what its moves would** a turn at a time, and tells of no move before its turn.
- **The sharp computer works out each very last move's final points correctly,** and so agrees with the winners that the game announces. It also weighs every legal move, picks its first throw as described, and waits in place of a scoring throw only if all its powder could score later. The rest of its skill has only examples.
- **The distances between places match the drawn map.** The proofs use the same distances as the game.
- **Drawing a morning always ends,** and Uncle Om walks from the Gate to the Ghat.
- **The program doesn't crash or hang.** The proofs cover only calls that return.
