// One game in progress, with the computer's players and the record of its turns.
part proof_only/session_levels, proof_only/session_replies, proof_only/session_secrets

import random { Rng }
import ./commands { Order }
import ./computer_seal
import ./computer_shark { Shark }
import ./game { Game, Scene, Turn }
import ./level { Level }
import ./position { DiveCount }
import ./sea
import ./values { Values }

pub type Session {
  pub readonly level: Level,
  pub readonly values: Values,
  pub readonly history: List<Turn> = [],
  game: Game,
  sea_rng: Rng,
  seal_rng: Rng,
  shark: Shark,
}

// The same seed, level and moves always give the same game.
pub fn Session.new(dives: DiveCount, seed: Int, level: Level) -> Session {
  claim result.game == Game.new(dives) and result.level == level

  // Hints are made from these values, so they mustn't depend on the level.
  claim identical(result.values, Values.new(dives))

  // The sea and each side have their own luck. A shark with the seal's would know its naps.
  claim identical(result.sea_rng, random.stream(seed, 0))
  claim identical(result.seal_rng, random.stream(seed, 1))
  claim identical(result.shark, Shark.new(random.stream(seed, 2)))

  Session {
    level,
    values: Values.new(dives),
    game: Game.new(dives),
    sea_rng: random.stream(seed, 0),
    seal_rng: random.stream(seed, 1),
    shark: Shark.new(random.stream(seed, 2)),
  }
}

pub fn Session.scene(self) -> Scene { @game.scene }

// The turn is what could be seen before and after, and is the only one that the log has gained.
pub spec fn Session.has_recorded(self, was: Session, turn: Turn) -> Bool {
  turn.before == was.scene() and turn.after == @scene() and @history == was.history + [turn]
}

// Starts the next dive, or has the computer move for whoever's turn it is.
pub fn Session.play_computer(edit self) -> Turn {
  claim if @game.is_drowning() { (old @game).is_drowning() }
  claim @has_recorded(old self, result)
  claim @level == old @level and identical(@values, old @values)

  // Each stream of luck is only touched on its owner's turn.
  spec was = (old self).scene()
  claim was.phase is :breathing or identical(@sea_rng, old @sea_rng)
  claim was.phase is :seal_turn or identical(@seal_rng, old @seal_rng)
  claim was.is_shark_to_move() or identical(@shark, old @shark)

  scene = @scene()
  turn = {
    match scene.phase {
      :breathing => @game.start_dive(@sea_rng.below(sea.column_count))
      :seal_turn =>
        @game.move_seal(computer_seal.choose(@level, @values, scene.position, edit @seal_rng))
      :shark_turn | :asleep(_) => @game.move_shark(@shark.choose(@level, @values, scene))
      :over(_) => panic("the game is over")
    }
  } catch _ {
    panic("the computer only makes moves that are allowed")
  }

  @record(turn)
}

// Makes a person's move for whoever's turn it is.
pub fn Session.play_order(edit self, order: Order, insists: Bool) -> Turn {
  claim if fails { identical(self, old self) }
  claim if succeeds { @has_recorded(old self, result) }
  claim identical(self, Session { ..old self, game: @game, history: @history })

  // The referee is given the move that was ordered, and no other.
  spec was = (old self).scene()
  claim before Game.move_seal(_, move) { order.as_seal_move(was.position.seal) == move }
  claim before Game.move_shark(_, move) { order.as_shark_move(was.position.shark) == move }

  // Every order that the rules allow is accepted.
  claim succeeds
    == if was.phase is :seal_turn {
      order.as_seal_move(was.position.seal) is some(move)
        and was.position.refuse_seal(move) is none
        and (insists or was.position.is_safe(move))
    } else {
      order.as_shark_move(was.position.shark) is some(move)
        and was.position.refuse_shark(move, was.target()) is none
    }

  // The referee starts the very nap that was ordered, and no other order starts one.
  claim if succeeds and was.phase is :seal_turn {
    @game.chosen_length() == if order is :nap(length) { some(length) } else { none }
  }

  // Only the seal's own player can drown it, and only by insisting.
  claim if @game.is_drowning() and not (old @game).is_drowning() {
    insists and was.phase is :seal_turn
  }

  scene = @scene()
  turn = if scene.phase is :seal_turn {
    @game.move_seal(order.for_seal(scene.position, insists))
  } else {
    @game.move_shark(order.for_shark(scene.position))
  }

  @record(turn)
}

fn Session.record(edit self, turn: Turn) -> Turn {
  @history.push(turn)
  turn
}
