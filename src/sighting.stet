// Whether the player has seen the current prompt. Space marks no miss against one that they
// haven't.
import ./pace { Prompt }
import ./session { Session }

pub type Sighting {
  // The prompt of the last poster that was drawn, if it had one.
  pub readonly last_drawn: Prompt? = none,
  // How many frames had been sent when a key last started a prompt.
  pub readonly frames_before_prompt: Int? = none,
}

pub fn Sighting.new() -> Sighting { Sighting {} }

pub fn Sighting.note_drawn(edit self, prompt: Prompt?) { @last_drawn = prompt }

pub fn Sighting.note_started_by_key(edit self, frames_sent: Int) {
  @frames_before_prompt = frames_sent
}

pub fn Sighting.is_prompt_seen(self, session: Session, is_frozen: Bool, frames_sent: Int) -> Bool {
  prompt = session.showing() else return false

  // A prompt isn't drawn while the window is too small for it.
  is_drawn = @last_drawn == prompt

  // Keys that arrive together are all handled before the next frame is sent. So a prompt that a +
  // has started is drawn, but not yet sent, when a Space that came with the + is handled.
  is_sent = @frames_before_prompt != frames_sent

  // A terminal that froze before any of a prompt's time had passed may still show the one before.
  has_arrived = not is_frozen or session.clock > prompt.start

  is_drawn and is_sent and has_arrived
}
