# Notes

## Open questions about the spec
None.

## Rules that must always hold
1. Color passes only between people in the same place at the same time, and never backward in time.
2. Each mark on the shirt traces to one player's throw.
3. A preview is exact if nobody changes a walk.
4. What has happened stays as it happened. No move changes where someone has been, or takes a mark off the shirt.
5. No player approaches a friend within one street of the man in the white shirt, or changes his walk.
6. Nobody walks more than one street in a turn, even after sweets or an invitation.
7. The rivals play by my rules and with my supplies, and a move that's refused costs me nothing.
8. Who sits in a seat changes no rule. On one morning, in one order, the same moves give the same shirt and scores, whether people or computers made them.
9. A typed line moves only the person who was asked.
10. In a match each player goes first once, and a total is exactly the sum of that player's three scores.
11. Moves typed on one line give the same story, shirt and scores as the same moves typed a turn at a time.
12. The game shows nobody my planned move before its turn.
13. A plan never spends powder on a throw that has already lost all its marks.
14. A sharp computer or a hint never waits with all its powder while a throw would mark the shirt.
15. On the game's very last move, a sharp computer or a hint wins if any legal move does.

## Other rules
The rules that the game prints, for wet powder, reach and scoring, are in src/rules.txt.

**Seats**
- A seat is `sharp`, `gentle` or a person's name, in any letter case. A name is 1 to 8 letters, A to Z, and is shown with only its first letter a capital. It can't be a friend's name, a color, Om or You, and the three players' names must differ, a computer's included. A bad seat exits with 2, and says why on standard error alone.
- Computers see the moves made before theirs, and use no chance. A sharp one's taste goes with its color, whoever sits in the other seats, and a hint is what a sharp one would do in the asker's color.
- A gentle computer throws on the first friend, alphabetically, on whom it may throw and whose walk, as it now stands, meets Uncle Om within the next three turns. Otherwise it waits.
- Until it has thrown once that morning, a sharp computer or a hint doesn't wait while a legal throw would mark the shirt on the walks as they stand. It makes the one of those throws that suits its taste best, or in a tie the first alphabetically. It may still prefer sweets or an invitation.
- After that first throw, they save powder for later, but don't wait while a throw would score unless the posted walks have a later turn to score in for each throw in hand.
- On the game's very last move, they choose as usual, but among the legal moves that win alone, or else those that share the win, or else them all. A white shirt isn't a shared win. In a match that's only the last move of the third morning, and the win is by the totals, though the hint's preview shows that morning's scores.

**Asking**
- Before each new move is asked for, the moves and embraces not yet told are told, and the board is shown, with who has been approached this turn. A refused move or a free command asks the same person again.
- The asked person's own color can be left in a command. Another player's can't.
- `done` makes that person wait for the rest of that morning only. It can be cut short like any command, and isn't a move in a preview or a plan. Once there's nobody to ask, the morning plays out, with its story and ending but no boards.
- Scores and winners are always listed pink, green, blue.
- The end of the input is the same as `quit`. Both stop everything for everyone and exit with 0, and nothing is saved.

**Plans**
- A line that begins with a move and has a comma is read as a plan. If it's refused, the same person is told why and asked again.
- A plan can't be changed or taken back. It stops just before an illegal move, or a throw that left a mark in the plan's preview when it was typed and would now leave none by noon. "Now" supposes that everyone else waits, and that the rest of the plan is played up to its first illegal move.
- A throw that's illegal gets the notice for that, whatever became of its marks. One that would now leave other marks than its preview's is made.
- A plan that stops costs nothing. The rest of it is dropped, and that person is asked in that same turn. The notice names the move whose turn has come, and never a later one.
- No board is shown for a planned move. Previews, hints and computers know nothing of anyone's plan, and nor does the check of a new plan.
- The game doesn't hide or erase what's typed, so keeping that line from the others is up to the people at the keyboard.

**Matches**
- The order in each turn is pink, green, blue. On a match's second morning it's green, blue, pink, and on the third blue, pink, green.
- Each morning has a white shirt and fresh supplies, and the totals follow its ending. Between mornings, if any person is playing, the game waits for a line, and goes on unless that's read as `quit`. A match that's stopped has no winner.
- The highest total wins the match, and a tie is shared. Uncle Om wins it if all three shirts stayed white.
- A match can't begin on either of the two highest morning numbers, since it would run out of mornings. That exits with 2.

**The morning**
- One color never stops another, so a preview's chains are exact. Its layers and points hold only until the next throw, which can cover a mark and take its bonus, and each preview says so.
- Uncle Om's walk is fixed, and his distance counts only at the time of a move. So he may walk up to a friend who was just given sweets, and a friend may be invited to his next stop.
- A throw is too late for the embraces of its own turn, and color crosses only one embrace in a turn. Uncle Om never passes color on.
- A friend who meets several carriers of one throw at once takes it by the longest chain.
- When one embrace leaves several marks, the newest throw's is on top.
- After sweets, the last stop of the friend's walk is dropped.
- An invitation has to lead one street away, to a place where the friend wasn't going next. They then rejoin their walk at the first stop that they can reach in time, or head for its end.
- A preview's plan begins with the asker's move in this turn, and supposes that everyone else waits. It's refused at the plan's first illegal move.
- The highest score wins, and a tie is shared. If the shirt has no mark at noon, Uncle Om wins.
- In every morning's posted walks, at least five friends meet him, and some legal throw reaches him through at least four.
