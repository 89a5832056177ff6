# Reviews

## 2027-01-08, at 969b26f: no bug found

### What I tried
- **1,500 random runs of the built program against a separate model of the rules,** with drawn seats, as single mornings and as matches. They had 2,738 mornings, 11,669 plans (1,655 of them spoiled), 12,800 refused lines and 72 ties, typed with short words, mixed case, tabs and CRLF. I compared who was asked, each move told, the walks, supplies and scores on each board, each preview's score, where a plan was refused, the gentle computers' moves, each chain in the ending, the totals and the winners. All agreed. The sharp computers' moves and the hints were checked only for being legal.
- **Odd lines:** stray and doubled commas, other commands inside a plan, another player's color, bytes that aren't UTF-8, the program's own output as its input, and a plan of five million moves, which is refused in 0.6 s.
- **Starting and stopping:** bad seats and morning numbers, closed or unreadable input, a full output device, and Ctrl-D on a terminal, both during a plan and between mornings. Each of mornings 1 to 9999 starts within 6 ms.

### For the owner to decide
NOTES.md gives each of these as a rule, so none is counted as a bug. The first three use `--morning 12 --pink priya --green sam --blue jo`.

1. **A spoiled move is shown to everyone, though it hasn't been made.** Priya types `wait, throw hari, wait`, Sam `wait, throw hari, throw dev`, and Jo `done`. The screen says `"throw hari" won't work at 9:45.` above Sam's prompt. Sam can still throw on Hari at 10:00, and by then the others know that Sam wanted to. Is that allowed by "Nobody learns of my planned move before it's made"? This is open question 2 in NOTES.md.
2. **A plan's own line stays on the screen.** After Priya types `throw hari, invite chitra hall`, it's 29 lines above Sam's prompt, where Sam can read it before choosing a move. Should the game hide or erase it?
3. **A plan goes on spending supplies after it has become useless.** Priya's `preview wait, throw hari` gives 27 points, and Priya types that plan. Sam types `invite hari pond`, and Jo `done`. The throw is still legal, so it's made at 9:45, and Priya is heading for 0 with one powder fewer. Should a plan stop when a walk changes?
4. **Moves typed between a match's mornings are dropped without a word.** With `--morning 12 --match`, `throw bilal, wait` at "Ready for the next morning?" only begins morning 13. The earlier ticket asked for that ("go on at any line but `quit`"), and it costs no turn.
