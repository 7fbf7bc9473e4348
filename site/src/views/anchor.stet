// The elements that the page scrolls to or focuses by id. Each is drawn at most once at a time.
pub table Anchor | id: HtmlName {
  top            | "top"
  gap            | "gap"
  choices        | "choices"
  tiles          | "tiles"
  response_start | "response-start"
  replies        | "replies"
  next           | "next"
}

// Scrolls only as far as it takes.
pub fn Anchor.show(self) { Window.scroll_into_view(@id) }

pub fn Anchor.focus(self) { Window.focus(@id) }
