// Tells the person that something they asked for wasn't done.
import widgets/toasts

// It stays longer than other messages, since there's a reason to read.
pub fn show_refusal(outcome: Str, reason: Str) {
  toasts.show("{outcome} {reason}", kind: :error, duration: 20s)
}
