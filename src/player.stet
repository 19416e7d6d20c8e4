// Shows the yard on standard output, as a still or as an animation.
import io
import tasks
import terminal
import ./picture { Screen }
import ./yard { Yard }

const frame_time = 40ms
const columns_in_a_pipe = 100

fn current_screen() -> Screen {
  has_color = terminal.palette(:output) is not (:plain | :no_color)
  if Terminal.is_terminal(:output)
      and Terminal.size(:output) is :ok(columns, rows)
      and columns > 0 {
    return Screen { columns, rows, has_color }
  }

  Screen { columns: columns_in_a_pipe, rows: none, has_color }
}

pub fn show_still(yard: Yard) {
  io.write_stdout(picture.frame(yard, Screen { ..current_screen(), rows: none }).join("\n") + "\n")
}

// Runs the yard to its end, at `speed` times real time. On a terminal each frame is drawn over the
// last. The terminal's modes are left alone, so there's nothing to restore after Ctrl-C.
pub fn play(edit yard: Yard, speed: Int) {
  is_terminal = Terminal.is_terminal(:output)
  var drawn_lines = 0
  loop {
    lines = picture.frame(yard, current_screen())
    io.write_stdout(
      if is_terminal { overwrite(drawn_lines, lines) } else { lines.join("\n") + "\n" }
    )
    drawn_lines = lines.size
    if yard.is_finished() or tasks.sleep(frame_time) != :woke { break }
    yard.run_until(yard.now + frame_time.ms() * speed)
  }

  io.write_stdout("\n")
}

// Goes up over the last frame, and clears what's left of each line and of the screen.
fn overwrite(drawn_lines: Int, lines: [Text]) -> Text {
  var out = if drawn_lines > 0 { "\u{1b}[{drawn_lines}F" } else { "" }
  for line in lines { out.add("{line}\u{1b}[K\n") }
  out + "\u{1b}[J"
}
