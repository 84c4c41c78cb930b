// The parts of the page that code can focus or scroll to. The view that draws one takes its id from
// here, as in `id={Landmark.stage.id}`.
pub table Landmark | id: Literal {
  search           | "search"
  stage            | "stage"
  guest_card       | "guest-card"
  card             | "errand"
  card_footer      | "errand-footer"
  details          | "details"
  details_start    | "details-start"
  details_end      | "details-end"
  spelled_out      | "spelled-out"
  toast            | "toast"
}

pub fn Landmark.focus(self) { Window.focus(@id) }
pub fn Landmark.scroll_into_view(self) { Window.scroll_into_view(@id) }
pub fn Landmark.scroll_to_top(self) { Window.scroll(@id, 0, 0) }
