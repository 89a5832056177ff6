MOVES
  throw asha          color Asha, who can pass it on from the next turn
  sweets asha         keep her where she is, so that her walk runs a turn late
  invite asha well    send her one street to the Well, then back to her walk
  wait                let the turn go by
  done                wait now, and for the rest of the morning
  throw asha, wait    play a plan: one move now, and one in each next turn
THESE TAKE NO TURN
  preview throw asha  see what a move would do; alone, lists the coming marks
  preview throw asha, wait, sweets dev      the same for your next few turns
  meetings            list who will meet, where and when
  hint                ask for a suggestion
  shirt               see the shirt as it is now
  look, help, quit    words can be cut short, as in: t a
