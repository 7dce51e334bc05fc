// This exists only for the proofs in session_secrets.stet and session_levels.stet. It turns the
// answer to a person's move into a value, so that they can compare two answers.
part of session

type Reply = accepted | mistaken(commands.Mistake) | refused(position.Refusal)

fn Session.reply_to(edit self, order: Order, insists: Bool) -> Reply {
  _ = @play_order(order, insists) catch e {
    return match e {
      commands.Mistake(mistake) => :mistaken(mistake)
      position.Refusal(refusal) => :refused(refusal)
    }
  }

  :accepted
}
