// The terminal that a wrapper was started at. Its recorder is in the background there, so that
// Ctrl-C only reaches the wrapper.
import exec
import net
import unix { Process }

pub type Tty { conn: net.Conn, found: exec.TerminalModes }

// Returns none if there's no terminal. There may be one even if no stream leads to it.
pub fn open() -> Tty? {
  :ok(conn) = Exec.open_stream("/dev/tty", :reads) else return none
  :ok(found) = Exec.modes(conn) else return none
  Tty { conn, found }
}

// A full-screen recorder may turn Ctrl-C off, to read that key itself, but it can't read any.
pub fn Tty.keep_interrupt_key(self) {
  :ok(now) = Exec.modes(@conn) else return
  if has_interrupt_key(now) or not has_interrupt_key(@found) { return }

  // If the wrapper is in the background too, the keys are for another program.
  if Exec.foreground(@conn) != :ok(Process.identity().process_group) { return }
  var mended = copy now
  mended.set([:isig], true)
  mended.set_character(:intr, @found.character(:intr))
  _ = Exec.set_modes(@conn, mended)  // If this fails, the next check tries again.
}

fn has_interrupt_key(modes: exec.TerminalModes) -> Bool {
  modes.has(:isig) and modes.character(:intr) != 0
}
