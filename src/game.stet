// The referee. It keeps the turns in order, and keeps the one secret: how long the seal's nap is.
part proof_only/game_secrets

import ./position { DiveCount, Position, SealMove, SharkMove }
import ./sea { Cell, Column, NapLength }

// What can be seen of a nap: the position just before it, and how many turns it has lasted.
pub data Nap { start: Position, slept: NapLength }

pub type Ending = rested | sleepless | caught | drowned

// While the seal is asleep, only the shark has moves to make.
pub type Phase = breathing | seal_turn | shark_turn | asleep(Nap) | over(Ending)

// Everything about a game but its secret. Players and screens are given this, and never a Game.
pub data Scene { position: Position, phase: Phase }

pub type Event =
  | dived
  | swam
  | fell_asleep
  | climbed
  | stalked  // The shark took its turn while the seal was awake.
  | slept_on
  | slept_near  // The seal slept on, and a lunge would have caught it.
  | woke
  | dodged                     // The seal woke as the shark lunged.
  | caught(chosen: NapLength)  // This ends the game, so the nap's length is no longer a secret.

pub data Turn { before: Scene, event: Event, after: Scene }

// The cell that a lunge would strike.
pub fn Scene.target(self) -> Cell? {
  claim if @phase is :asleep(nap) and nap.slept < 5 {
    result == sea.spiral(nap.start.seal, nap.slept + 1)
  } else {
    result is none
  }

  :asleep(nap) = @phase else return none
  sea.next_in_spiral(nap.start.seal, nap.slept)
}

pub fn Scene.can_lunge(self) -> Bool { @position.refuse_shark(:lunge, @target()) is none }
pub fn Scene.is_shark_to_move(self) -> Bool { @phase is :shark_turn | :asleep(_) }

spec fn Scene.has_surfaced(self) -> Bool { @phase is :breathing | :over(:rested | :sleepless) }

spec fn is_same_dive(now: Position, was: Position) -> Bool {
  now.dive == was.dive and now.dives == was.dives
}

// `nap_length` is what the seal chose for its latest nap.
pub type Game { pub readonly scene: Scene, nap_length: NapLength = 1 }
  // A sleeping seal is on its spiral, and hasn't slept for longer than it chose.
  claim if @scene.phase is :asleep(nap) {
    nap.slept <= @nap_length <= nap.start.air
      and @scene.position.seal == sea.spiral(nap.start.seal, nap.slept)
      and @scene.position.air == nap.start.air - nap.slept
  }

  // A seal that is awake and still in the game has the air to surface.
  claim if @scene.phase is :seal_turn | :shark_turn { @scene.position.spare_air() >= 0 }

  // The seal only wins at the surface, with all the rest that it needs.
  claim if @scene.phase is :over(:rested) {
    @scene.position.seal.depth == 0 and @scene.position.rest >= 4 * @scene.position.dives
  }

  claim if @scene.phase is :breathing { @scene.position.seal.depth == 0 }

  // The seal never gets an extra dive, and is only sent down again if it needs more rest.
  claim @scene.position.dive <= @scene.position.dives
  claim if @scene.phase is :breathing {
    @scene.position.dive < @scene.position.dives
      and @scene.position.rest < 4 * @scene.position.dives
  }

  // It never loses for want of sleep with a dive left, or with the rest that it needs.
  claim if @scene.phase is :over(:sleepless) {
    @scene.position.seal.depth == 0
      and @scene.position.dive == @scene.position.dives
      and @scene.position.rest < 4 * @scene.position.dives
  }

  // It never drowns with the air to surface.
  claim if @scene.phase is :over(:drowned) { @scene.position.air < @scene.position.seal.depth }

// The seal has drowned, or is in a nap that it will drown at the end of.
pub spec fn Game.is_drowning(self) -> Bool {
  @scene.phase is :over(:drowned)
    or (@scene.phase is :asleep(nap) and not nap.start.is_safe(:nap(@nap_length)))
}

// How many turns the seal chose to sleep for, if it's asleep. Only proofs can ask.
pub spec fn Game.chosen_length(self) -> NapLength? {
  if @scene.phase is :asleep(_) { @nap_length } else { none }
}

pub fn Game.new(dives: DiveCount) -> Game {
  claim result.scene.phase is :breathing and result.scene.position.dives == dives
  claim result.scene.position.dive == 0 and result.scene.position.rest == 0

  Game { scene: Scene { position: Position.before_first_dive(dives), phase: :breathing } }
}

pub fn Game.start_dive(edit self, shark_column: Column) -> Turn {
  require @scene.phase is :breathing

  claim @scene.phase is :seal_turn and @scene.position.rest == old @scene.position.rest
  claim @scene.position.dives == old @scene.position.dives
  claim @scene.position.dive == old @scene.position.dive + 1

  // The seal starts where it surfaced, with a full breath, against a fresh shark.
  claim @scene.position.seal == old @scene.position.seal and @scene.position.air == 16
  claim @scene.position.shark == Cell { column: shark_column, depth: 3 }
    and @scene.position.has_lunge

  before = @scene
  @scene = Scene { position: before.position.next_dive(shark_column), phase: :seal_turn }
  Turn { before, event: :dived, after: @scene }
}

pub fn Game.move_seal(edit self, move: SealMove) -> Turn {
  require @scene.phase is :seal_turn

  claim fails == (old @scene.position.refuse_seal(move) is not none)
  claim if fails { identical(self, old self) }
  claim @scene.phase is not :over(:caught)
  claim @scene.position.rest == old @scene.position.rest
  claim if succeeds { @is_drowning() == not (old @scene.position).is_safe(move) }
  claim is_same_dive(@scene.position, old @scene.position)

  // A climb ends the dive, and nothing else does. Game's claims say which of the three follows.
  claim if succeeds { (move is :climb) == @scene.has_surfaced() }

  // A turn takes one air, and the climb one for each row. Nothing happens to the shark.
  spec was = old @scene.position
  claim @scene.position.shark == was.shark and @scene.position.has_lunge == was.has_lunge
  claim if succeeds {
    match move {
      :swim(to) => result.event is :swam
        and @scene.position.seal == to
        and @scene.position.air == was.air - 1
        and @scene.phase is :shark_turn | :over(:drowned)
      :nap(_) => result.event is :fell_asleep and @scene.position.air == was.air - 1
      :climb => result.event is :climbed
        and @scene.position.seal.column == was.seal.column
        and @scene.position.air == was.air - was.seal.depth
    }
  }

  // A nap starts from where the seal is, and is as long as the seal said.
  claim if succeeds and move is :nap(length) {
    @nap_length == length and @scene.phase == :asleep(Nap { start: old @scene.position, slept: 1 })
  }

  before = @scene
  start = before.position
  if start.refuse_seal(move) is some(refusal) { fail refusal }

  event: Event = match move {
    :swim(to) => {
      @scene = awake(start.after_swim(to), :shark_turn)
      :swam
    }
    :nap(length) => {
      @nap_length = length
      @scene = Scene { position: start.after_drift(1), phase: :asleep(Nap { start, slept: 1 }) }
      :fell_asleep
    }
    :climb => {
      @scene = surfaced(start.after_climb())
      :climbed
    }
  }

  Turn { before, event, after: @scene }
}

// If the seal is asleep, it then either drifts on or wakes.
pub fn Game.move_shark(edit self, move: SharkMove) -> Turn {
  require @scene.is_shark_to_move()

  spec was = old @scene
  claim fails == (was.position.refuse_shark(move, was.target()) is not none)
  claim if fails { identical(self, old self) }
  claim @nap_length == old @nap_length
  claim is_same_dive(@scene.position, was.position) and not @scene.has_surfaced()

  // Nothing that the shark does can drown a seal that left itself enough air.
  claim if @is_drowning() { (old self).is_drowning() }

  // A seal with turns left to sleep drifts exactly one step, whatever the shark does.
  claim if succeeds and was.phase is :asleep(nap) and nap.slept < @nap_length {
    @scene.position.seal == sea.spiral(nap.start.seal, nap.slept + 1) and match move {
      :swim(_) => @scene.phase == :asleep(Nap { start: nap.start, slept: nap.slept + 1 })
      :lunge => @scene.phase is :over(:caught)
    }
  }

  // A seal with none left wakes where it is, with the rest that it has earned.
  claim if succeeds and was.phase is :asleep(nap) and nap.slept == @nap_length {
    @scene.phase is :seal_turn | :over(:drowned)
      and @scene.position.seal == was.position.seal
      and @scene.position.rest == was.position.rest + position.rest_from(nap.slept)
  }

  // Rest comes from nothing else.
  claim @scene.position.rest == was.position.rest
    or (was.phase is :asleep(nap) and nap.slept == @nap_length)

  // Nothing catches the seal but a lunge from within reach, while it's asleep.
  claim if @scene.phase is :over(:caught) {
    move is :lunge
      and was.position.has_lunge
      and was.phase is :asleep(_)
      and sea.is_within_reach(was.position.shark, @scene.position.seal)
  }

  // The shark goes where it was sent, and only a lunge spends it.
  claim if succeeds {
    match move {
      :swim(to) =>
        @scene.position.shark == to and @scene.position.has_lunge == was.position.has_lunge
      :lunge => was.target() == @scene.position.shark and not @scene.position.has_lunge
    }
  }

  // It can't touch a seal that is awake, even in the same cell, and waking takes no air.
  claim if succeeds and was.phase is :shark_turn {
    @scene.phase is :seal_turn and @scene.position.seal == was.position.seal
  }

  claim if @scene.phase is :seal_turn | :over(:drowned) { @scene.position.air == was.position.air }

  // The story and the log are told what really happened, including every close call.
  claim if succeeds {
    spec wakes = was.phase is :asleep(nap) and nap.slept == @nap_length
    match result.event {
      :stalked => was.phase is :shark_turn
      :slept_on => @scene.phase is :asleep(_) and not was.can_lunge()
      :slept_near => @scene.phase is :asleep(_) and was.can_lunge()
      :woke => wakes and move is :swim(_)
      :dodged => wakes and move is :lunge
      :caught(chosen) => @scene.phase is :over(:caught) and chosen == @nap_length
      :dived | :swam | :fell_asleep | :climbed => false
    }
  }

  before = @scene
  if before.position.refuse_shark(move, before.target()) is some(refusal) { fail refusal }

  moved = match move {
    :swim(to) => Position { ..before.position, shark: to }
    :lunge => {
      target = before.target() else panic("a lunge with no target is refused")
      Position { ..before.position, shark: target, has_lunge: false }
    }
  }

  (event, after) = match before.phase {
    :asleep(nap) if nap.slept == @nap_length => wake(moved, nap, move)
    :asleep(nap) => drift(moved, nap, @nap_length, move, was_exposed: before.can_lunge())
    else => (Event.stalked, Scene { position: moved, phase: :seal_turn })
  }

  @scene = after
  Turn { before, event, after }
}

fn wake(asleep: Position, nap: Nap, move: SharkMove) -> (Event, Scene) {
  rested = Position { ..asleep, rest: asleep.rest + position.rest_from(nap.slept) }
  (if move is :lunge { :dodged } else { :woke }, awake(rested, :seal_turn))
}

fn drift(
  asleep: Position,
  nap: Nap,
  chosen: NapLength,
  move: SharkMove,
  was_exposed: Bool,
) -> (Event, Scene) {
  slept: NapLength = nap.slept + 1
  drifted = Position { ..asleep, seal: sea.spiral(nap.start.seal, slept), air: asleep.air - 1 }
  if move is :lunge {
    return (:caught(chosen), Scene { position: drifted, phase: :over(:caught) })
  }

  event: Event = if was_exposed { :slept_near } else { :slept_on }
  (event, Scene { position: drifted, phase: :asleep(Nap { ..nap, slept }) })
}

// This is only judged once the seal is awake, so that even a fatal nap runs its course.
fn awake(now: Position, next: Phase) -> Scene {
  Scene { position: now, phase: if now.spare_air() < 0 { :over(:drowned) } else { next } }
}

fn surfaced(now: Position) -> Scene {
  if now.is_rested() { return Scene { position: now, phase: :over(:rested) } }
  Scene { position: now, phase: if now.dive < now.dives { :breathing } else { :over(:sleepless) } }
}
