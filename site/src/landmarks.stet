// The parts of the page that a handler can scroll to, or give the focus. Each one's view takes its
// id from here.

pub type Landmark = stage | hops | sidebar | lead

// A new question, answer or lead is at the top of the sidebar.
pub fn scroll_sidebar_to_top() { Window.scroll(Landmark.sidebar.name, 0, 0) }

// Moves the focus, and brings a part into sight. The page scrolls down to it from the top, so an
// upright phone also shows as much as it can of what's above it.
pub fn turn_to(part: Landmark, focus: Landmark) {
  Window.focus(focus.name)
  scroll_sidebar_to_top()
  Window.scroll("html", 0, 0)
  Window.scroll_into_view(part.name)
}
