// Lets a save clean up when the user interrupts it.
import sockets
import tasks

// A slow card may take this long to finish a write. A second Ctrl-C doesn't wait for it.
const grace = 1m

type Ending<T, E> = done(T) | failed(E)

// A save writes to a hidden file, which a signal would leave behind. So while `save` runs, a signal
// cancels it, and only ends the program once it has removed that file.
pub fn defer_signals<T: Owned, E: Owned>(save: fn() -> T fails E) -> T {
  (ending, received) = sockets.until_signal([:int, :term, :hup], grace, () => {
    value = save() catch e { return Ending<T, E>.failed(e) }
    Ending<T, E>.done(value)
  })

  if received is some(signal) {
    Signals.exit_with_signal(signal)
    tasks.quit(signal.exit_code())
  }

  match take ending {
    :done(value) => value
    :failed(e) => fail e
  }
}
