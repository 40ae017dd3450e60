// What a player is told when something fails. Each of these lines begins with "!".
import error
import server/listener
import ./refusal { Refusal }

pub const wrong_key = "! That key doesn't fit that family's door."

pub fn refused(refusal: Refusal) -> Text { "! {refusal.explain()}" }

// This logs the cause, and so does `unsaved`.
pub fn unread(failure: error.Error) -> Text {
  Log.line("can't read the world: {failure}")
  "! That couldn't be read. Try again soon."
}

// `advice` is for a change that may have been saved after all.
pub fn unsaved(failure: error.Error, advice: Str = "Look before you try it again.") -> Text {
  Log.line("can't save a change: {failure}")
  if failure.had_no_effect() { return "! That couldn't be saved, so it didn't happen." }
  "! That may not have been saved. {advice}"
}

// Returns none if the connection has gone, or may be partway through a reply.
pub fn goodbye(reason: listener.EndReason) -> Str? {
  match reason {
    :full => "! The harbor is full. Try again soon."
    :draining => "! The harbor is closing for now. Your jars will keep."
    :idle => "! You've been quiet for a while, so goodbye. Your jars will keep."
    :too_long => "! That line was too long."
    :stopped(_) | :closed | :aborted => none
  }
}
