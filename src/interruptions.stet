// Which signals are dropped, and when, so that a change to the box's folder isn't left half done.
import sockets
import ./booth

// For making, opening or recovering a box. Ctrl-Z would give a prompt with two versions in the
// folder, and with the lock still held, so that nothing could recover.
pub fn without_suspending<R: Owned, E>(work: fn() -> R fails E) -> R fails E {
  sockets.receive_signals([:tstp], _ => work())
}

// Nor may a signal end a save, which would leave two versions on the disk until the next command.
pub fn during_save<E>(save: fn() fails E) fails E {
  sockets.ignore_signals([:int, :quit, :term, :hup], () => without_suspending(save))
}

// The booth's screen and the save each drop Ctrl-Z, and this covers the moment between them. A vote
// that's waiting for a pipe can still be suspended.
pub fn during_vote<R: Owned, E>(vote: fn() -> R fails E) -> R fails E {
  if booth.is_on_screen() { without_suspending(vote) } else { vote() }
}

// Whether the system has been asked to catch Ctrl-Z's signal, and hasn't been told to stop.
pub spec fn ctrl_z_is_held_off() -> Bool {
  Signals.release never called and any Signals.open_queue(signals) returned _ { signals.has(:tstp) }
}
