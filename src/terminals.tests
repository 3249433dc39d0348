// A terminal that remembers all that a real one might, for tests of what the next judge can read.
import extra/tui

pub table Kind     | has_alternate_screen: Bool | can_erase_scrollback: Bool {
  modern           | true                       | true
  one_screen       | false                      | true   // tmux, with alternate-screen off
  keeps_scrollback | false                      | false  // GNU screen 4
}

pub type Tty {
  kind: Kind,
  pane: tui.Pane = tui.Pane.new(80, 24, 0),
  scrollback: Text = "",
  bytes_shown: Size = 0,
}

pub fn Tty.new(kind: Kind) -> Tty { Tty { kind } }

// Takes all of a program's output so far, and shows the part that's new.
pub fn Tty.catch_up(edit self, output: Str) {
  for at, piece in output[@bytes_shown..].split('\x1b').list() {
    @show(if at == 0 { "{piece}" } else { "\x1b{piece}" })
  }

  @bytes_shown = output.size
}

// Any of the screen's lines may be pushed off the top.
pub fn Tty.resize(edit self, columns: tui.Dimension, rows: tui.Dimension) {
  @keep(@screen())
  @pane.resize(columns, rows)
}

pub fn Tty.screen(self) -> Text { @pane.frame(0).text() }

pub fn Tty.readable(self) -> Text { @scrollback + @screen() }

// The piece has at most one escape sequence, which is at its start.
fn Tty.show(edit self, piece: Str) {
  if piece.starts_with("\x1b[?1049") and not @kind.has_alternate_screen { return }
  if piece.starts_with("\x1b[3J") and @kind.can_erase_scrollback { @scrollback.clear() }

  is_erase = piece.starts_with("\x1b[J") or piece.starts_with("\x1b[2J")
  before = if is_erase { @screen() } else { "" }
  _ = @pane.push(piece)

  // A screen that's erased all at once is scrolled away, and not forgotten.
  if is_erase and @screen().is_blank() { @keep(before) }
}

fn Tty.keep(edit self, screen: Str) {
  if not @kind.has_alternate_screen { @scrollback.add(screen) }
}
