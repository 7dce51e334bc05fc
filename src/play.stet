// Runs a game on the terminal, in whole lines.
import ./board
import ./session { Session }
import ./story

pub fn run(edit session: Session) {
  loop {
    scene = session.scene()
    if scene.phase is :over(ending) {
      Console.print("\n{story.conclude(ending, scene.position)}")
      return
    }

    turn = session.play_computer()
    if turn.event is :dived { Console.print("") }
    if story.tell(turn) is some(text) { Console.print(text) }
    if turn.event is :fell_asleep { Console.print("\n{board.draw(turn.after)}\n") }
  }
}
