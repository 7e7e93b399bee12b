// What a single bargain and a whole day have in common, so that one loop can play either.
import ./day { Day }
import ./game { Game }

// Once it's over, it takes no more lines.
pub trait Playable {
  is_over(self) -> Bool
  respond(edit self, line: Str) -> Text
  abandon(edit self) -> Text  // There's no more input.
}

// Each of these calls the type's own method of the same name.
pub Game is Playable {
  fn is_over(self) -> Bool { @is_over() }
  fn respond(edit self, line: Str) -> Text { @respond(line) }
  fn abandon(edit self) -> Text { @abandon() }
}

pub Day is Playable {
  fn is_over(self) -> Bool { @is_over() }
  fn respond(edit self, line: Str) -> Text { @respond(line) }
  fn abandon(edit self) -> Text { @abandon() }
}
