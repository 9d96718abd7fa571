// How a capture ended, and what the user is told if it broke off.
import ./capture { Damage }
import ./clock { exact_seconds }

// `elapsed` is the last good column's time since the gun.
pub data Ending {
  elapsed: i128,
  damage: Damage?,
  is_interrupted: Bool = false,
  has_grown: Bool = false,
}

// A signal explains a column that's cut short, but other damage had ended the capture already.
pub fn Ending.interrupt(edit self) {
  if @damage is none | some(:cut_short(_)) { (@damage, @is_interrupted) = (none, true) }
}

pub fn Ending.is_whole(self) -> Bool { @damage is none and not @is_interrupted and not @has_grown }

// `name` is the capture's.
pub fn Ending.warnings(self, name: Str) -> List<Text> {
  var lines = List<Text>()
  if @damage is some(damage) { lines.push("{name}: {damage.message()}") }
  if @is_interrupted { lines.push("{name}: interrupted") }
  if @has_grown { lines.push("{name}: still growing") }
  if not @is_whole() { lines.push("the picture stops at {exact_seconds(@elapsed)}") }
  lines
}
