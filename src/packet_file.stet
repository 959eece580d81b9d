// Saves the packet so that words released under older consent never stay in its place.
import io
import markup
import uuid

// The notice that holds a packet's place. Each run's is different.
pub type Reserved { path: Path, notice: Text }

pub data Superseded {}

pub Superseded is Shown {
  fn text(self) -> LogLine {
    "another run or program has changed the file since this run began"
  }
}

// Replaces any earlier packet with a notice, which is what's left if this run fails or is killed.
// Removing the file wouldn't do, since that leaves the packet behind if the path is a link.
pub fn reserve(path: Path) -> Reserved {
  notice = "<!doctype html><title>Not ready</title><p>This packet isn't ready."
    + "<!-- run {uuid.v4(Random.bytes(16))} -->\n"
  io.update(path, _ => copy notice.bytes)
  Reserved { path, notice }
}

// Fails if the notice is gone. A run that began later may have seen newer consent, so a slow run
// mustn't overwrite its packet.
pub fn Reserved.fill(self, page: Html) {
  io.update(@path, had => {
    if had != @notice.bytes { fail Superseded {} }
    copy page.text().bytes
  })
}
