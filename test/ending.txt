== Noon ======================================================================
Uncle Om stands on the steps of the Ghat, and looks down at his shirt.

On the right shoulder:
  top   green  5  Meera > Chitra (Pond 10:30) > shirt (Dome 11:15)
  under pink   6  You > Asha (Pond 9:30) > Bilal (Park 10:00)
                  > Chitra (Pond 10:30) > shirt (Dome 11:15)
On the left sleeve:
  top   blue   5  Kabir > Dev (Bank 9:30) > shirt (Neem 10:00)

             _______       _______
        ____/@#\    \_____/    /  \____
      _/  |@####\     \ /     /     |%%\_
    _/    | @####\____/|\____/      |%%%%\_
   /      |            o            |%%%%%%\
   \     /|            |            |\%%%%%/
    \   / |            o            | \%%%/
     \_/  |            |            |  \_/
          |            o            |
          |            |            |
          |            o            |
          |            |            |
          |                         |
          |_________________________|
           @ pink   # green   % blue

Final score: You 6, Meera 5, Kabir 5.
You win! Uncle Om laughs until he cries, and pays you in hot gujiyas.
Happy Holi!
