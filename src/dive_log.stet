// Charts each dive's depth, rest and close calls against time, like a tag on a real seal, and
// lists its naps.
import ./game { Nap, Turn }
import ./position
import ./sea { Depth, NapLength }

const key = "o swimming  z asleep  ^ climbing  X caught  * slept in reach  ! dodged a lunge"

// One turn of a dive, which is one column of its chart.
data Sample {
  depth: Depth,
  mark: Text,
  rest: Size? = none,  // the seal's total, if it woke on this turn
  close_calls: Text = "",
}

pub fn draw(history: [Turn]) -> Text {
  charts = history.chunks_by(turn => turn.after.position.dive).map(dive => chart(dive))
  "{charts.join("\n\n")}\n\n{key}"
}

fn chart(dive: [Turn]) -> Text {
  samples = samples_of(dive)
  deepest = samples.map(sample => sample.depth).max() else panic("a dive starts with a sample")
  var lines: List<Text> = [heading(dive, deepest)]
  for depth in 0..=deepest {
    water = if depth == 0 { "~" } else { "" }
    label = if depth == 0 { "depth 0" } else { "{depth}" }
    lines.push(row(label, samples, sample => if sample.depth == depth {
      sample.mark
    } else {
      water
    }))
  }

  lines.push(row("rest", samples, sample => sample.rest.map(total => "{total}") else ""))
  lines.push(row("close calls", samples, sample => sample.close_calls))
  for at, summary in dive.filter_map(summarize_nap) { lines.push("Nap {at + 1} {summary}.") }
  lines.join("\n")
}

fn heading(dive: [Turn], deepest: Depth) -> Text {
  first = dive[0].after.position
  gained = dive[dive.size - 1].after.position.rest - first.rest
  close_calls = dive.count(turn => turn.event is :slept_near | :dodged)
  scares = close_calls.with_noun("close call", "close calls")
  "Log of dive {first.dive}: down to {deepest}, +{gained} rest, {scares}"
}

fn row(label: Str, samples: [Sample], content: fn(Sample) -> Text) -> Text {
  "{label.pad_start(11)} | {samples.map(sample => content(sample).pad_end(3)).join("")}".trim_end()
}

fn samples_of(dive: [Turn]) -> List<Sample> {
  var samples = List<Sample>()
  for turn in dive {
    now = turn.after.position
    depth = now.seal.depth
    match turn.event {
      :dived | :swam => samples.push(Sample { depth, mark: "o" })
      :fell_asleep | :slept_on => samples.push(Sample { depth, mark: "z" })
      :slept_near => samples.push(Sample { depth, mark: "z", close_calls: "*" })
      :caught(_) => samples.push(Sample { depth, mark: "X" })
      :climbed => for above in reverse 0..turn.before.position.seal.depth {
        samples.push(Sample { depth: above, mark: "^" })
      }

      // Waking takes no time, so it goes in the column of the nap's last turn.
      :woke | :dodged => {
        edit last = samples[samples.size - 1]
        last.rest = now.rest
        if turn.event is :dodged { last.close_calls.add("!") }
      }
      :stalked => {}
    }
  }

  samples
}

// Sums up the nap that this turn ended, if any. One that's still going on has a secret length.
fn summarize_nap(turn: Turn) -> Text? {
  :asleep(nap) = turn.before.phase else return none
  rest = "+{position.rest_from(nap.slept)} rest"
  match turn.event {
    :woke => "{origin_and_length(nap, nap.slept)}, {rest}"
    :dodged => "{origin_and_length(nap, nap.slept)}, {rest}, dodged a lunge"
    :caught(length) => "{origin_and_length(nap, length)}, caught on turn {nap.slept + 1}"
    else => none
  }
}

fn origin_and_length(nap: Nap, length: NapLength) -> Text {
  "from {nap.start.seal}: {length.with_noun("turn")}"
}
