import ./samples { scene_of, walk_of }

fn said_after(steps: Str) -> Text {
  report(walk_of(scene_of(". . . w # . . .\n@ . . . . o p #\n. . . . . . . ."), "EEEE", steps))
}

expect said_after("") == ""
expect said_after("S") == "You step south, and so does every mirage."
expect said_after("E") == "You step east, but 3 mirages can't."
expect said_after("EEE") == "You turn a well solid, and draw 5 sips."
expect said_after("EEEWEW") == "You step west, and so does every mirage."
expect said_after("EEEE") == "You turn the oasis solid."

expect report(walk_of(scene_of("@ . . o p #"), "EE", "E"))
  == "You step east, but the oasis and a palm can't."

expect survey(scene_of("@ . - -\n# . . ."))
  == "A desert of 4 columns and 2 rows. You are at column 1, row 1."
    + " Mirage wall at columns 3 to 4, row 1. Solid rock at column 1, row 2."
