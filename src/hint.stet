// Gives a player perfect advice, whatever the level. It works from the Scene alone, so it tells
// the shark nothing that the shark couldn't have worked out.
import ./computer_seal
import ./computer_shark
import ./game { Nap, Scene }
import ./values { Values }

pub fn advise(values: Values, scene: Scene) -> Text {
  now = scene.position
  match scene.phase {
    :seal_turn => {
      advice = match computer_seal.perfect_strategy(values, now) {
        :play(:swim(to)) => "swim to {to}"
        :play(:nap(length)) => "nap {length}"
        :play(:climb) => "climb"
        :nap(mix) => nap_odds(mix)
      }

      "The seal's chance is {percent(values.seal_to_move(now))}. A perfect player would {advice}."
    }
    :shark_turn => {
      chance = percent(1.0 - values.shark_to_move(now))
      to = computer_shark.perfect_stroke(values, now)
      "The shark's chance is {chance}. A perfect player would swim to {to}."
    }
    :asleep(nap) => {
      odds = odds_of_sleeping_on(values, nap) else return "A perfect seal would have woken by now."
      "A perfect seal would sleep on {percent(odds)} of the time."
    }
    :breathing | :over(_) => panic("nobody has a move to make")
  }
}

// Leaves out the lengths whose odds would be printed as 0%.
fn nap_odds(mix: [F64]) -> Text {
  var choices = List<Text>()
  for at, odds in mix {
    if odds >= 0.005 { choices.push("nap {at + 1} ({percent(odds)})") }
  }

  if choices.size <= 2 { return choices.join(" or ") }

  // A third wouldn't fit in 80 columns.
  "{choices[..2].join(" or ")}\nor {choices[2..].join(" or ")}"
}

// Returns none if a perfect seal that took this nap would never have slept this long.
fn odds_of_sleeping_on(values: Values, nap: Nap) -> F64? {
  duel =
    values.nap_duel(nap.start) else panic("the shark is only asked about a nap that it can hunt")
  longer = duel.length_mix[nap.slept..].sum()
  at_least_this_long = longer + duel.length_mix[nap.slept - 1]
  if at_least_this_long > 0.0 { longer / at_least_this_long } else { none }
}

fn percent(chance: F64) -> Text { "{(chance * 100.0).to_fixed(0)}%" }
