             _______       _______
        ____/Cc\Aaaa\_____/aaaA/bB\____
      _/Ee|Ccccc\Aaaaa\ /aaaaA/bbbbB|dD\_
    _/Eeee| Ccccc\____/|\____/bbbbB |dddD\_
   /Eeeeee|            o            |dddddD\
   \Eeeee/|   FFfffffff|fffffffFF   |\ddddD/
    \Eee/ |  FFffffffffoffffffffFF  | \ddD/
     \_/  |    FFffffff|ffffffFF    |  \_/
          |            o            |
          |   GGggggggg|gggggggGG   |
          |    GGggggggoggggggGG    |
          |            |            |
          |HHhhhhhhhhhhhhhhhhhhhhhHH|
          |_________________________|
