import system { FakeStdin, FakeStdout }
import ./commands { Order }

// All that's printed for a person who takes over this session and types these lines.
fn transcript(session: Session, role: Role, typed: Str) -> Text {
  var playing = copy session
  var screen = FakeStdout.new()
  with Stdin = FakeStdin.new(typed), Console = edit screen { run(edit playing, role) }
  screen.out.utf8_lossy()
}

fn after(session: Session, orders: [Order]) -> Session {
  var playing = copy session
  for order in orders { _ = playing.play_order(order, insists: false) }
  playing
}

const down = Order.stroke(0, 1)
const wait = Order.stroke(0, 0)

// Every question that a shark can ask, and several lines that are refused.
const prying = "look\nhint\nlog\nhelp\ndl\na0\nnap 2\nwhen\n"

test "a person playing the shark is shown the same whatever length the seal chose, in every dive" {
  set_time_limit(120s)
  var session = Session.new(5, 1)
  for _ in 1..=5 {
    _ = session.play_computer()
    session = after(session, [down, wait, down, wait])

    for slept in 1..5 {
      typed = "{prying}wait\n".repeat(slept - 1) + prying
      longest = transcript(after(session, [:nap(5)]), :shark, typed)
      expect longest.count("A perfect seal would sleep on") == slept
      for length in slept..5 {
        expect transcript(after(session, [:nap(length)]), :shark, typed) == longest
      }
    }

    session = after(session, [:climb])
  }
}
