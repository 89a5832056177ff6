# Notes

## Open questions about the spec
None.

## Rules that must always hold
1. Color passes only between people in the same place at the same time, and never backward in time.
2. Each mark on the shirt traces to one player's throw.
3. A preview is exact if nobody changes a walk.
4. What has happened stays as it happened. No move changes where someone has been, or takes a mark off the shirt.
5. No player approaches a friend within one street of the man in the white shirt, or changes his walk.
6. Nobody walks more than one street in a turn, even after sweets or an invitation.
7. The rivals play by my rules and with my supplies, and a move that's refused costs me nothing.
8. Who sits in a seat changes no rule. On one morning, in one order, the same moves give the same shirt and scores, whether people or computers made them.
9. A typed line moves only the person who was asked.
10. In a match each player goes first once, and a total is exactly the sum of that player's three scores.
11. Moves typed on one line give the same story, shirt and scores as the same moves typed a turn at a time.
12. The game shows nobody my planned move before its turn.
13. A plan never spends powder on a throw that has already lost all its marks.
14. A sharp computer or a hint never waits with all its powder while a throw would mark the shirt.
15. On the game's very last move, a sharp computer or a hint wins if any legal move does.

## Other rules
README.md gives the game's rules. These are the ones that it leaves out.

**Seats**
- A seat can be given in any letter case. A name has only the letters A to Z, and is shown with only its first letter a capital. It can't be a friend's name, a color, Om or You, and the three players' names must differ, a computer's included. A bad seat exits with 2, and says why on standard error alone.

**Computers and hints**
- Computers see the moves made before theirs, and use no chance. A sharp one's taste goes with its color, whoever sits in the other seats, and a hint has the taste of the asker's color.
- Of two throws that it likes equally, a sharp one picks the first alphabetically.
- Once it has thrown, it saves powder for later, but doesn't wait while a throw would score unless the posted walks have a later turn to score in for each throw in hand.
- A gentle one goes by the walks as they now stand.

**Asking**
- Before each new move is asked for, the moves and embraces not yet told are told, and the board is shown, with who has been approached this turn. A refused move or plan, or a free command, asks the same person again.
- The asked person's own color can be left in a command. Another player's can't.
- `done` can be cut short like any command, and isn't a move in a preview or a plan. Once there's nobody to ask, the morning plays out, with its story and ending but no boards.
- Scores and winners are always listed pink, green, blue.
- The end of the input is the same as `quit`. Both exit with 0, and nothing is saved.

**Previews and plans**
- A preview begins with the asker's move in this turn, and supposes that everyone else waits. It's refused at its first illegal move, and says that its layers and points hold only until another throw.
- A line that begins with a move and has a comma is read as a plan.
- No board is shown for a planned move. Previews, hints and computers know nothing of anyone's plan, and nor does the check of a new plan.

**Matches**
- The totals follow each morning's ending. Between mornings, if any person is playing, the game waits for a line, and goes on unless that's read as `quit`. A match that's stopped has no winner.
- A match can't begin on either of the two highest morning numbers, since it would run out of mornings. That exits with 2.

**The morning**
- Uncle Om's distance counts only at the time of a move. So he may walk up to a friend who was just given sweets, and a friend may be invited to his next stop.
- One color never stops another. A throw is too late for the embraces of its own turn, and color crosses only one embrace in a turn. Uncle Om never passes color on.
- After sweets, the last stop of the friend's walk is dropped.
- An invitation can't lead to the place where the friend was going next.
