import ./samples

test "the map shows who is where" {
  expect town_map(samples.relay().scenes[2]) == [
    "  Gate ---------- Well ---------- Mill ---------- Park:AB ------- Fort",
    "  |               |               |               |               |",
    "  Farm ---------- Neem:DU ------- Chai ---------- Hall ---------- Pond",
    "  |               |               |               |               |",
    "  Kiln:EFGH ----- Bank ---------- Mela ---------- Dome ---------- Ghat:C",
  ]
}

test "the map keeps its columns when everyone is in one place" {
  lines = town_map(Scene { friends: [:gate; 8], uncle: :gate })
  expect lines[0].find_bytes("Well") == lines[2].find_bytes("Neem")
}

test "the walks start at the present, and point out the meetings" {
  expect walks(samples.relay(), 6) == [
    "           11:00 11:15 11:30 11:45 12:00",
    "  Asha     Fort  Fort* Fort  Fort  Fort",
    "  Bilal    Pond  Fort* Park  Mill  Well",
    "  Chitra   Dome  Dome! Mela  Chai  Neem",
    "  Dev      Bank  Bank  Bank  Bank  Bank",
    "  Esha     Kiln* Kiln* Kiln* Kiln* Kiln*",
    "  Farid    Kiln* Kiln* Kiln* Kiln* Kiln*",
    "  Gita     Kiln* Kiln* Kiln* Kiln* Kiln*",
    "  Hari     Kiln* Kiln* Kiln* Kiln* Kiln*",
    "  Uncle Om Mela  Dome! Hall  Pond  Ghat",
  ]
}

test "the overview ends with the scores, and who is wet or out of reach" {
  var game = samples.relay_after([:throw(:asha), :throw(:dev), :sweets(:hari)])
  samples.wait_until(edit game, 2)
  expect overview(game).last_items(6) == [
    "  You (pink)     powder 2  sweets 2  invitations 2    score 0, heading for 9",
    "  Meera (green)  powder 2  sweets 2  invitations 2    score 5, heading for 5",
    "  Kabir (blue)   powder 3  sweets 1  invitations 2    score 0, heading for 0",
    "  Wet with pink: Asha until 10:15, Bilal until 10:45",
    "  Wet with green: Dev until 10:15",
    "  Too near Uncle Om to approach: Dev",
  ]

  samples.wait_until(edit game, 3)
  expect overview(game).last() == "  Wet with pink: Bilal until 10:45"
}

test "the meetings to come are listed by time" {
  var game = samples.relay_after([])
  samples.wait_until(edit game, 6)
  expect meetings(game).first_items(3) == [
    "  11:15  [Fort: Asha, Bilal] [Kiln: Esha, Farid, Gita, Hari]",
    "         [Dome: Chitra, UNCLE OM]",
    "  11:30  [Kiln: Esha, Farid, Gita, Hari]",
  ]
}
