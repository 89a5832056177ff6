import ./samples

test "the map shows who is where" {
  expect town_map(samples.relay().scenes[2]) == [
    "  Gate ---------- Well ---------- Mill ---------- Park:AB ------- Fort",
    "  |               |               |               |               |",
    "  Farm ---------- Neem:DU ------- Chai ---------- Hall ---------- Pond",
    "  |               |               |               |               |",
    "  Kiln:EFGH ----- Bank ---------- Mela ---------- Dome ---------- Ghat:C",
  ]
}

test "the map keeps its columns when everyone is in one place" {
  lines = town_map(Scene { friends: [:gate; 8], uncle: :gate })
  expect lines[0].find_bytes("Well") == lines[2].find_bytes("Neem")
}

test "the walks start at the present, and point out the meetings" {
  expect walks(samples.relay(), 6) == [
    "           11:00 11:15 11:30 11:45 12:00",
    "  Asha     Fort  Fort* Fort  Fort  Fort",
    "  Bilal    Pond  Fort* Park  Mill  Well",
    "  Chitra   Dome  Dome! Mela  Chai  Neem",
    "  Dev      Bank  Bank  Bank  Bank  Bank",
    "  Esha     Kiln* Kiln* Kiln* Kiln* Kiln*",
    "  Farid    Kiln* Kiln* Kiln* Kiln* Kiln*",
    "  Gita     Kiln* Kiln* Kiln* Kiln* Kiln*",
    "  Hari     Kiln* Kiln* Kiln* Kiln* Kiln*",
    "  Uncle Om Mela  Dome! Hall  Pond  Ghat",
  ]
}
