# The Last White Shirt

A Holi contest for the terminal, played in whole lines. Uncle Om has bet that he can cross town with his shirt still white, and he lets no player near him. So you color one of his friends, whose walks are posted, and the powder travels from embrace to embrace until it reaches him. Longer chains score more. Two computer rivals, Meera and Kabir, cover your marks and reroute your friends. A game has ten turns, and ends with the shirt and the chain behind each mark.

## Playing

    stet build
    tmp/main                # a new morning
    tmp/main --morning 12   # the same walks each time

The game begins by printing its rules. On morning 12, you could type:

    meetings
    preview throw hari, invite chitra hall
    throw hari
    invite chitra hall

| Type | To |
|-|-|
| `throw asha` | color Asha (three times a game) |
| `sweets asha` | keep her where she is for a turn (twice) |
| `invite asha well` | send her down one street to the Well (twice) |
| `wait` | let the turn go by |
| `preview MOVE, MOVE, …` | see what your next moves would do, or with no moves, which marks are coming |
| `meetings`, `hint`, `shirt`, `look`, `help`, `quit` | do those, without taking a turn |

On a terminal it prints in color, unless `NO_COLOR` is set.

## What's proved

- Each mark comes from a throw that its player made, and no two throws are on the same friend at the same time. In the mark's chain, each person got the color later than the one before, within three turns, and when both were in the same place.
- If nobody changes a walk, a throw leaves exactly the marks that were forecast for it, by the same chains and at the same times, whatever else is thrown. A later throw can still cover a mark and take its bonus.
- No move changes where anyone has been, or which marks have landed, and no mark comes off as time passes.
- No player approaches a friend within one street of Uncle Om, and no move changes his walk.
- Sweets and invitations change only that friend's walk, and nobody ever walks more than one street in a turn.
- No player spends more than their supplies, the rivals choose only legal moves, and a refused move changes nothing.

## What's only tested or checked

- That color passes at *every* meeting where it should, and by the longest chain, is tested against a plain model.
- Which places are one street apart, which mark is on top, the scores, how well the rivals play, that legal moves are accepted, reading commands and all the printed text are tested. One test compares the chains that previews print with those that the ending prints.
- That a new morning's walks follow the streets is checked each time one is made.
