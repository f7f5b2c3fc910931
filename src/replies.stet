// The lines that the engine answers with, and the worst news among them.

pub table Status | exit_code: u8 {
  ok             | 0
  refused        | 1
  contradicted   | 4
}

pub type Replies { unsent: Text = "", pub readonly status: Status = :ok }

pub fn Replies.new() -> Replies { Replies {} }

pub fn Replies.say(edit self, line: Str) { @unsent.add("{line}\n") }

pub fn Replies.refuse(edit self, subject: Str, reason: Str) {
  @say("{subject}: refused: {reason}")
  if @status == :ok { @status = :refused }
}

pub fn Replies.report_damage(edit self, subject: Str, reason: Str) {
  @say("{subject}: DAMAGE: {reason}")
  @status = :contradicted
}

// Returns the lines that were added since the last call.
pub fn Replies.take_text(edit self) -> Text { replace(edit @unsent, "") }
