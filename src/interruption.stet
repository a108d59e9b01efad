// Lets a save clean up when the user interrupts it.
import sockets
import tasks

// A slow card may take this long to finish a write. A second Ctrl-C doesn't wait for it.
const grace = 1m

// A save writes to a hidden file, which a signal would leave behind. So while `save` runs, a signal
// cancels it, and only ends the program once it has removed that file.
pub fn defer_signals<E: Owned>(save: fn() fails E) {
  (failure, received) = sockets.until_signal([:int, :term, :hup], grace, () => {
    save() catch e { return some(e) }
    none
  })

  if received is some(signal) {
    Signals.exit_with_signal(signal)
    tasks.quit(signal.exit_code())
  }

  if take failure is some(e) { fail e }
}
