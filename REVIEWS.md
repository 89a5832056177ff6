# Reviews

## 2027-01-08, at 969b26f: no bug found

### What I tried
- **1,500 random runs of the built program against a separate model of the rules,** with drawn seats, as single mornings and as matches. They had 2,738 mornings, 11,669 plans (1,655 of them spoiled), 12,800 refused lines and 72 ties, typed with short words, mixed case, tabs and CRLF. I compared who was asked, each move told, the walks, supplies and scores on each board, each preview's score, where a plan was refused, the gentle computers' moves, each chain in the ending, the totals and the winners. All agreed. The sharp computers' moves and the hints were checked only for being legal.
- **Odd lines:** stray and doubled commas, other commands inside a plan, another player's color, bytes that aren't UTF-8, the program's own output as its input, and a plan of five million moves, which is refused in 0.6 s.
- **Starting and stopping:** bad seats and morning numbers, closed or unreadable input, a full output device, and Ctrl-D on a terminal, both during a plan and between mornings. Each of mornings 1 to 9999 starts within 6 ms.

### For the owner to decide
NOTES.md gives each of these as a rule, so none is counted as a bug. The first three use `--morning 12 --pink priya --green sam --blue jo`.

1. **A spoiled move is shown to everyone, though it hasn't been made.** Priya types `wait, throw hari, wait`, Sam `wait, throw hari, throw dev`, and Jo `done`. The screen says `"throw hari" won't work at 9:45.` above Sam's prompt. Sam can still throw on Hari at 10:00, and by then the others know that Sam wanted to. Is that allowed by "Nobody learns of my planned move before it's made"? This is open question 2 in NOTES.md.
2. **A plan's own line stays on the screen.** After Priya types `throw hari, invite chitra hall`, it's 29 lines above Sam's prompt, where Sam can read it before choosing a move. Should the game hide or erase it?
3. **A plan goes on spending supplies after it has become useless.** Priya's `preview wait, throw hari` gives 27 points, and Priya types that plan. Sam types `invite hari pond`, and Jo `done`. The throw is still legal, so it's made at 9:45, and Priya is heading for 0 with one powder fewer. Should a plan stop when a walk changes?
4. **Moves typed between a match's mornings are dropped without a word.** With `--morning 12 --match`, `throw bilal, wait` at "Ready for the next morning?" only begins morning 13. The earlier ticket asked for that ("go on at any line but `quit`"), and it costs no turn.

## 2027-01-08, at dcf689f: no bug found

This looked where the review above didn't. Its four points are still open.

### What I tried
- **The sharp computers, the hints and the printed text,** in 2,000 runs of the built program (3,582 mornings, with drawn seats, alone and in matches) against a model in another language. I compared 39,040 sharp moves, every word of the story, and every word of 48,730 boards, hints, lists of meetings, shirts and previews. All agreed, and no line was over 80 columns. The model's weights for sharp play came from the code, so this doesn't show that they're good.
- **Whether sharp play makes sense,** on each of mornings 1 to 9999. That gave the two points below.
- **Earlier versions.** On 1,000 drawn inputs with one command a line, the game printed just what it did before seats (a8530b3) and before plans (65b6e61), apart from the help.
- **The terminal:** 50 matches in color against their plain text, names that contain a color, `TERM=dumb`, repeated options, non-blocking input a byte at a time, a byte-order mark, signals to resize, stop and continue, and 11 idle minutes at a move's prompt and between mornings.

### For the owner to decide
Neither is counted as a bug. The seats ticket says that a sharp computer "plays as the rivals do now" and that a hint is what one would do, and both cases keep the rules in NOTES.md.

1. **The hint for a game's very last move can turn a sure win into a loss.** With `--morning 3914 --pink sharp --blue jo`, type these lines:

       wait, wait, wait, throw farid, invite esha neem
       throw dev
       throw dev
       wait, wait
       hint

   It's 11:45, and nobody moves after Jo. `wait` wins, with Tara 44, Meera 53, Jo 58. The hint is `invite asha ghat`, which gains Jo nothing and loses, with Tara 41, Meera 60, Jo 58. Its preview does show those scores. Morning 7385 has such a last move too, when all three are sharp. Should hints and sharp computers play to win, whoever is leading?
2. **A sharp computer, or someone who follows the hints, can still sit out a whole morning.** With `--morning 261` and `done`, Kabir waits ten times and scores 0, though he had a throw worth 21 at 9:30. With `--morning 21 --pink sharp --blue jo`, the hint is to wait in all ten turns, and Jo scores 0, though `throw esha` at 9:30 and then `done` scores 8. The later turns that the powder was saved for come to nothing once the others have moved. With three sharp players, Kabir never throws on 505 of mornings 1 to 9999 (12 is one), Meera on 47, and Tara on none. With the default seats and `done`, Kabir never throws on 13. Should a player who moves later in the turn save less?
