// What a dialog is open about, for one that buttons all over a debate's screen can open. Keep it in
// a var at the top of a file, so that it's still open when the reader comes back to that debate.
import ../../../share/debate { Debate }

pub type DialogSlot<T> { debate_id: Text, subject: T? }

pub fn DialogSlot.new<T>() -> DialogSlot<T> { DialogSlot { debate_id: "", subject: none } }

pub fn DialogSlot.open<T>(edit self, debate: Debate, take subject: T) {
  @debate_id = debate.id
  @subject = subject
}

pub fn DialogSlot.close<T>(edit self) { @subject = none }

// Returns none if it's closed, or was opened in another debate.
pub fn DialogSlot.subject_in<T: Copy>(self, debate: Debate) -> T? {
  if @debate_id == debate.id { @subject } else { none }
}
