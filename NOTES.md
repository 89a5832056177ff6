# Notes

## Open questions about the spec
- **Does a later throw spoil a preview?** The spec says that rivals overlay your color, and also that a preview is exact if nobody changes a walk. A throw changes no walk, so here one color never stops another: a friend carries them all, and every previewed mark lands by its previewed chain. Overlaying happens on the shirt, where a later throw can cover a mark and take its bonus for being on top. So a preview's chains are exact, but its layers and points hold only until the next throw, and each preview says so. Covering is common: where no walk changes afterward, a fifth to two fifths of the lists of coming marks have one that loses its bonus. To make the points exact too, the bonus would have to go, or be left out of previews.
- **How does he steer clear of the players?** If he dodged, his walk would change and no preview would hold. So his walk is fixed, and the players can't approach anyone at his place or one street from it. The players have no walks of their own: each runs over to one friend a turn, and carries no color away. His distance counts only at the time of the move, so he may walk up to a friend who was just given sweets, and you may invite a friend to his next stop, as `invite farid farm` does on morning 12. Refusing those would keep the players further from him, but an invitation could no longer send a wet friend straight to him.

## Rules that must always hold
1. Color passes only between people in the same place at the same time, and never backward in time.
2. Each mark on the shirt traces to one player's throw.
3. A preview is exact if nobody changes a walk.
4. What has happened stays as it happened. No move changes where someone has been, or takes a mark off the shirt.
5. No player approaches a friend within one street of the man in the white shirt, or changes his walk.
6. Nobody walks more than one street in a turn, even after sweets or an invitation.
7. The rivals play by my rules and with my supplies, and a move that's refused costs me nothing.

## Other rules
The rules that the game prints, for wet powder, reach and scoring, are in src/rules.txt.
- You move first in each turn, then Meera, then Kabir. The rivals see the moves made before theirs, and use no chance.
- The rivals and the hints save powder for later, but don't wait while a throw would score unless the posted walks have a later turn to score in for each throw in hand.
- A throw is too late for the embraces of its own turn, and color crosses only one embrace in a turn. Uncle Om never passes color on.
- A friend who meets several carriers of one throw at once takes it by the longest chain.
- When one embrace leaves several marks, the newest throw's is on top.
- After sweets, the last stop of the friend's walk is dropped.
- An invitation has to lead one street away, to a place where the friend wasn't going next. They then rejoin their walk at the first stop that they can reach in time, or head for its end.
- A preview supposes that the rivals wait. It's refused at the plan's first illegal move.
- The highest score wins, and a tie is shared. If the shirt has no mark at noon, Uncle Om wins.
- In every morning's posted walks, at least five friends meet him, and some legal throw reaches him through at least four.
- The end of the input is the same as `quit`. Both exit with 0, and nothing is saved.
