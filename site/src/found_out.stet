// The "Found out!" message, which announces an answer because a phone may have scrolled the quest's
// card out of sight. Its styles are in style.css.
import widgets/toasts

// A toast that has a button is the only kind that can be taken back, which happens when this action
// is stopped or restarted. So this one has a blank button.
pub action announce(solution: Text) {
  restart if running

  _ = await toasts.show_with_button("Found out! {solution}", "", kind: :success, duration: 5s)
}

pub fn take_back() { announce.stop() }
