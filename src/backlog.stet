// Says whether the terminal has yet to take a frame. term_ui skips frames for one that's behind, so
// the game has to wait for it.
import screen_io { ScreenIo }

pub shared port Backlog = Frames { add, remove, is_empty }

default Backlog = Frames {}

pub type Frames { waiting: Size = 0 }

pub fn Frames.add(edit self) { @waiting += 1 }

pub fn Frames.remove(edit self) { @waiting -= 1 }

pub fn Frames.is_empty(self) -> Bool { @waiting == 0 }

// Passes each frame on to the terminal, and keeps it in the backlog until that has taken it.
pub data Tracker {}

pub Tracker is ScreenIo {
  fn draw(self, text: Str) -> ScreenIo.draw {
    Backlog.add()
    outcome = ScreenIo.draw(text)
    Backlog.remove()
    outcome
  }

  forward size, palette, is_full_screen, hold, release, write, read, wait_for_resize, suspend
}
