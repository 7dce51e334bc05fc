// Runs a game on the terminal, in whole lines.
import io
import ./board
import ./commands { Command, Mistake }
import ./dive_log
import ./game { Ending, Scene, Turn }
import ./hint
import ./position { Refusal }
import ./session { Session }
import ./story

const help: Str = embed "help.txt"

// No command is anywhere near this long, so a longer line is answered like any other unknown one.
const max_line_bytes = 4096

// Whoever was reading the output has closed it, as `head` does.
pub type ClosedPipe {}

pub table Role | greeting: Str {
  seal         | "You are the seal."
  shark        | "You are the shark."
  watch        | "The computer plays both sides."
}

// A spent shark can only wait, so its player isn't asked.
fn Role.has_the_move(self, scene: Scene) -> Bool {
  match self {
    :seal => scene.phase is :seal_turn
    :shark => scene.is_shark_to_move() and scene.position.has_lunge
    :watch => false
  }
}

fn Role.loses(self, ending: Ending) -> Bool {
  match ending {
    :rested => self is :shark
    :sleepless | :caught | :drowned => self is :seal
  }
}

pub fn run(edit session: Session, role: Role) {
  // A person's move is the one on the last line that they typed.
  claim before commands.parse(text) {
    last io.read_stdin_line returned some(typed) and text.bytes == typed
  }

  claim before Session.play_order(_, order, insists) {
    last commands.parse returned command and command == :move(order, insists)
  }

  // A person only moves their own side, and the computer never takes a choice from them.
  claim before Session.play_order(current, _, _) {
    match role {
      :seal => current.scene().phase is :seal_turn
      :shark => current.scene().phase is :shark_turn | :asleep(_)
      :watch => false
    }
  }

  claim before Session.play_computer(current) {
    match current.scene().phase {
      :seal_turn => role is not :seal
      :shark_turn | :asleep(_) => role is not :shark or not current.scene().position.has_lunge
      :breathing => true
      :over(_) => false
    }
  }

  // The claims below about what's printed would miss any other way of printing.
  claim never uses Stdout except [Console.print, Stdout.flush]
  claim never uses Log

  Console.print("A Nap on the Way Down. {role.greeting} Level: {session.level.name}.")
  if role is not :watch { Console.print("\n{help.trim_end()}") }
  closing = play_to_end(edit session, role)
  Console.print("\n{dive_log.draw(session.history)}\n\n{closing}")

  if session.scene().phase is :over(ending)
      and role.loses(ending)
      and session.level.easier is some(easier) {
    Console.print("For an easier game, try --level {easier.name}.")
  }
}

// Returns the sentence that closes the game.
fn play_to_end(edit session: Session, role: Role) -> Text {
  // Between prompts, all that's told is the turn that was just played.
  claim never uses Console except [announce, ask_for_move]
  claim before announce(told, _) { last Session.record returned played and told == played }

  // No turn is tried out on a copy of the session, which would show whether the seal is about to
  // wake. Each is played for real, and told once.
  spec turns_before = old session.history.size
  claim session.history.size == turns_before + Session.record.calls.size
  claim announce.calls.size == Session.record.calls.size

  // Play only stops when the referee ends the game or the player is gone.
  claim if succeeds {
    match session.scene().phase {
      :over(ending) => result == story.conclude(ending, session.scene().position)
      else => is_player_gone()
    }
  }

  loop {
    invariant session.history.size == turns_before + Session.record.calls.size
    invariant announce.calls.size == Session.record.calls.size

    scene = session.scene()
    if scene.phase is :over(ending) { return story.conclude(ending, scene.position) }

    turn = if role.has_the_move(scene) {
      ask_for_move(edit session) else return "You leave the game unfinished."
    } else {
      session.play_computer()
    }

    announce(turn, role)
  }
}

fn announce(turn: Turn, role: Role) {
  if turn.event is :dived { Console.print("") }
  if story.tell(turn) is some(text) { Console.print(text) }
  if role is :watch and turn.event is :fell_asleep { Console.print("\n{board.draw(turn.after)}\n") }
}

// Answers lines until one is a move that's allowed. Returns none if the player is gone.
fn ask_for_move(edit session: Session) -> Turn? {
  // All that the player is told is made from what both sides can see.
  claim before Console.print(text) { is_public_answer(text, old session) }

  // No move is ignored. Each is put to the referee before another line is read.
  claim before io.read_stdin_line(_) { has_tried_every_move() }
  claim has_tried_every_move()

  // It never gives up on a player who's still there.
  claim if succeeds and result is none { is_player_gone() }

  // Only a move that's accepted costs a turn. No other line changes anything.
  claim if succeeds and result is some(turn) {
    session.has_recorded(old session, turn)
  } else {
    identical(session, old session)
  }

  scene = session.scene()
  show(scene)
  loop {
    Console.print(prompt(scene))
    if not flush_output() { return none }

    {
      command = read_command() else return none
      match command {
        :move(order, insists) => return session.play_order(order, insists)
        :look => show(scene)
        :log => Console.print("\n{dive_log.draw(session.history)}\n")
        :hint => Console.print(hint.advise(session.values, scene))
        :help => Console.print(help.trim_end())
        :quit => return none
      }
    } catch e {
      match e {
        Mistake(mistake) => Console.print(mistake.message)
        Refusal(refusal) => Console.print(refusal.message)
        io.Error(error) => fail error
      }
    }
  }
}

// The ways to leave a game: the player typed `quit`, has no more lines, or can't see the prompt.
spec fn is_player_gone() -> Bool {
  (last read_command returned some(:quit))
    or (last read_command returned none)
    or (last Stdout.flush returned :failed(_))
}

spec fn has_tried_every_move() -> Bool {
  after commands.parse returned :move(_, _) { Session.play_order called }
}

spec fn is_public_answer(text: Str, session: Session) -> Bool {
  scene = session.scene()
  text == prompt(scene)
    or text == "\n{board.draw(scene)}"
    or text == board.nap_menu(scene.position)
    or text == "\n{dive_log.draw(session.history)}\n"
    or text == hint.advise(session.values, scene)
    or text == help.trim_end()
    or Mistake.all.any(mistake => text == mistake.message)
    or Refusal.all.any(refusal => text == refusal.message)
}

// Writes out all that has been printed. Returns false if some was lost, as on a full disk. The
// runtime reports that itself once main returns, and exits with 101.
fn flush_output() -> Bool {
  match Stdout.flush() {
    :done => true
    :failed(:closed) => fail ClosedPipe {}
    :failed(_) => false
  }
}

// Returns none if no more lines will come: the input has ended, or Ctrl-C has canceled the read.
fn read_command() -> Command? {
  // Any line of text is parsed, and nothing else is taken for a command.
  claim if last io.read_stdin_line returned some(typed) and typed.utf8() is not none {
    commands.parse.calls.size == 1
  }

  claim if succeeds {
    match result {
      some(command) => last commands.parse returned parsed and command == parsed
      none => (last io.read_stdin_line returned none)
        or any io.read_stdin_line failed e { e.reason is :canceled }
    }
  }

  line = io.read_stdin_line(max_line_bytes) catch e {
    match e.reason {
      :too_large => fail Mistake.unknown
      :canceled => return none
      else => fail e
    }
  }

  bytes = try line
  commands.parse(bytes.utf8() else fail Mistake.unknown)
}

fn show(scene: Scene) {
  Console.print("\n{board.draw(scene)}")
  if scene.phase is :seal_turn and scene.position.longest_safe_nap() > 0 {
    Console.print(board.nap_menu(scene.position))
  }
}

fn prompt(scene: Scene) -> Text {
  now = scene.position
  if scene.phase is :seal_turn {
    if now.is_rested() { return "Seal, you have all the rest you need. Climb to win!" }
    if now.seal.depth == 0 { return "Seal, your move: down, down left or down right?" }
    if now.spare_air() == 0 { return "Seal, you have just enough air to climb." }
    return "Seal, your move: swim, {if now.longest_safe_nap() > 0 { "nap, " } else { "" }}wait or climb?"
  }

  if scene.can_lunge() and scene.target() is some(target) {
    return "Shark, your move: swim, wait, or lunge at {target} if you think it will sleep on?"
  }

  "Shark, your move: swim or wait?"
}
