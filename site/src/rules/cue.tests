import ./samples { scene_of, walk_of }

fn cue_after(steps: Str) -> Cue {
  start = scene_of(". . . w # . .\n@ . . . . o #\n. . p # . . .", water: 5)
  cue_for(walk_of(start, "EEEE", steps))
}

expect ["N", "E", "EE", "EEE", "EEEE", "NSNSN"].map(steps => cue_after(steps))
  == [:footfall, :knock, :solid, :drink, :arrival, :thirst]
