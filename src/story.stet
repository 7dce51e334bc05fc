// Tells what happened, in sentences.
import ./game { Ending, Turn }
import ./position { Position }

// Returns none for a turn on which nothing could have happened.
pub fn tell(turn: Turn) -> Text? {
  was = turn.before.position
  now = turn.after.position
  match turn.event {
    :dived => "The seal takes a last breath at {now.seal}. The shark is cruising at {now.shark}."
    :swam if now.seal == was.seal => "The seal treads water."
    :swam => "The seal swims to {now.seal}."
    :fell_asleep => "The seal falls asleep, and drifts to {now.seal}."
    :climbed => "The seal climbs from {was.seal}, and surfaces with {now.air} air to spare."
    :stalked => shark_stroke(turn)
    :slept_on => after_shark(turn, "The seal sleeps on, and drifts to {now.seal}.")
    :slept_near => after_shark(turn, "The seal sleeps on at {now.seal}, in reach of a lunge!")
    :woke => after_shark(turn, "The seal wakes {waking(turn)}.")
    :dodged => "The shark lunges at {now.shark}, and bites on water! It is spent for this dive.\n"
      + "The seal woke just in time, {waking(turn)}."
    :caught(_) => "The shark lunges at {now.shark}, and the seal drifts into its jaws."
  }
}

fn shark_stroke(turn: Turn) -> Text? {
  now = turn.after.position
  if not now.has_lunge { return none }
  if now.shark == turn.before.position.shark { return "The shark waits at {now.shark}." }
  "The shark swims to {now.shark}."
}

fn after_shark(turn: Turn, sentence: Str) -> Text {
  if shark_stroke(turn) is some(stroke) { "{stroke} {sentence}" } else { sentence }
}

fn waking(turn: Turn) -> Text {
  :asleep(nap) = turn.before.phase else panic("only a sleeper wakes")
  if nap.slept == 1 { return "after a one-turn feint" }
  "after {nap.slept} turns, with +{position.rest_from(nap.slept)} rest"
}

pub fn conclude(ending: Ending, now: Position) -> Text {
  rest = "{now.rest} of the {now.rest_goal()} rest it needed"
  match ending {
    :rested => "The seal wins! It hauls out on the beach, with {now.rest} rest."
    :sleepless => "The shark wins. The seal is out of dives, with only {rest}."
    :caught => "The shark wins. It caught the seal napping, with {rest}."
    :drowned => "The shark wins. The seal drowns, {now.seal.depth} deep with {now.air} air."
  }
}
