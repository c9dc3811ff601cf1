// How the scripts in this folder fail.

pub data Wrong { message: Text }

pub Wrong is Shown {
  fn text(self) -> Text { @message }
}

pub fn confirm(is_right: Bool, what: Str) {
  if not is_right { fail Wrong { message: "got {what} wrong" } }
}
