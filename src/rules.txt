  Powder stays wet on a friend for three turns. In that time it passes to each
  friend they meet, who carries it for three turns more. One color never stops
  another, and a friend takes each throw only once.

  A wet friend who meets Uncle Om marks his shirt, once for each throw. A mark
  scores 2 for each friend in its chain. Each friend has their own patch of the
  shirt, where later marks cover earlier ones, and the top mark scores 3 more.

  You can't approach a friend who is with Uncle Om or one street from him, or
  one whom another player has approached this turn.

  The map shows people by their first letters. In the walks, * means that
  friends meet there, and ! means that a friend meets Uncle Om.
