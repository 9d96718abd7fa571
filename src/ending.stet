// How a capture ended, and what the user is told if it broke off.
import ./capture { Damage }
import ./clock { exact_seconds }

// `elapsed` is the last good column's time since the gun.
pub data Ending { elapsed: i128, damage: Damage? }

pub fn Ending.is_whole(self) -> Bool { @damage is none }

// `name` is the capture's.
pub fn Ending.warnings(self, name: Str) -> List<Text> {
  var lines = List<Text>()
  if @damage is some(damage) { lines.push("{name}: {damage.message()}") }
  if not @is_whole() { lines.push("the picture stops at {exact_seconds(@elapsed)}") }
  lines
}
