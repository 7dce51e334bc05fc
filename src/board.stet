// Draws a scene as lines of text.
import ./game { Scene }
import ./position { Position }
import ./sea { Cell, Depth, NapLength }

const cell_width = 4

pub fn draw(scene: Scene) -> Text {
  var lines: List<Text> = [
    gauges(scene.position),
    row("", column => "{sea.column_letter(column)}", ""),
  ]
  for depth in 0..=sea.floor_depth {
    lines.push(row("{depth}", column => marks(scene, Cell { column, depth }), caption(depth)))
  }

  lines.join("\n")
}

fn gauges(now: Position) -> Text {
  air = "Air {bar(now.air, position.full_air)} {now.air}"
  rest = "Rest {bar(now.rest, now.rest_goal())} {now.rest} of {now.rest_goal()}"
  "Dive {now.dive} of {now.dives}   {air}   {rest}"
}

// The seal can have more rest than it needs, which just fills the bar.
fn bar(amount: Size, full: Size) -> Text { "[{"#".repeat(min(amount, full)).pad_end(full, '-')}]" }

fn row(label: Str, content: fn(sea.Column) -> Text, note: Str) -> Text {
  cells = List.filled_by(sea.column_count, column => content(column).pad_end(cell_width))
  "{label.pad_start(3)}   {cells.join("")}{note}".trim_end()
}

fn caption(depth: Depth) -> Text {
  if depth == 0 { return "surface" }
  zone = sea.zone_at(depth)
  if depth > 1 and zone == sea.zone_at(depth - 1) { return "|" }
  "+ {zone.name}: a lunge reaches {zone.reach}"
}

fn marks(scene: Scene, cell: Cell) -> Text {
  now = scene.position
  var text = ""
  if cell == now.seal {
    text.add(if scene.phase is :asleep(_) { "Z" } else { "S" })
  }

  if cell == now.shark {
    text.add(if now.has_lunge { "X" } else { "x" })
  }

  if spiral_turn(scene, cell) is some(turn) { text.add_int(turn) }
  if not text.is_empty() { return text }
  if cell.depth == 0 { "~" } else { "." }
}

// The turn of sleep on which the seal would drift into this cell, in the nap that it is taking or
// could take now. The spiral is drawn as far as the seal's air allows, whatever length it chose.
fn spiral_turn(scene: Scene, cell: Cell) -> NapLength? {
  (start, slept) = match scene.phase {
    :asleep(nap) => (nap.start, Int(nap.slept))
    :seal_turn | :shark_turn => (scene.position, 0)
    :breathing | :over(_) => return none
  }

  for turn in slept + 1..=start.longest_safe_nap() {
    if sea.spiral(start.seal, turn) == cell { return turn }
  }

  none
}

// What each length of nap would give the seal, and what it would risk.
pub fn nap_menu(now: Position) -> Text {
  [
    menu_row("Nap for", length => "{length}"),
    menu_row("Rest", length => "+{position.rest_from(length)}"),
    menu_row("Outlook", length => outlook(now, length).name),
  ].join("\n")
}

fn menu_row(label: Str, content: fn(NapLength) -> Text) -> Text {
  label.pad_end(7) + List.filled_by(sea.longest_nap, at => content(at + 1).pad_start(7)).join("")
}

type Outlook = safe | risky | drown

fn outlook(now: Position, length: NapLength) -> Outlook {
  if not now.is_safe(:nap(length)) { return :drown }
  if now.can_be_caught_napping(length) { :risky } else { :safe }
}
