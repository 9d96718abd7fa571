// Reads the times back from a picture's file, for `results` and for `times`.
import cli
import io
import ./messages { Refusal }
import ./png
import ./timetable { Timetable }

// Returns the picture's id too. Reads only the head of the file, since the pixels aren't needed.
pub fn read(picture_file: cli.File) -> (Timetable, Text) {
  claim if succeeds {
    timetable.rises(result.0.slots) or timetable.falls(result.0.slots)
  }

  file = io.open(picture_file.path())
  if file.read_exact(0, png.lead_size) is some(lead)
      and png.note_end(lead) is some(end)
      and end <= file.size()
      and file.read_exact(0, end) is some(head)
      and Timetable.from_png(head) is some(found)
      and found.is_in_order()
      and timetable.picture_id(head) is some(id) {
    return (found, id)
  }

  problem = "it has no times, so it was edited, is damaged or isn't a finish picture"
  fail Refusal.about(picture_file.text(), problem)
}

pub fn print(picture_file: cli.File) {
  (times, _) = read(picture_file)
  io.with_stdout(add => {
    add(timetable.listing_header)
    for x in 0..times.slots.size { add(times.listing_line(x)) }
  })
}
