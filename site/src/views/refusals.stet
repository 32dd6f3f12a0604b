// A disabled button's tooltip says why it's disabled, but a finger can't open a tooltip.
import widgets/toasts
import ../rules/refusal { Refusal }
import ../words { excuse }

// Call this on pointerup, which a disabled button still hears, and which a scroll doesn't send.
pub fn explain_on_tap(event: PointerEvent, refusal: Refusal?) {
  if event.touch and refusal is some(reason) { toasts.show(excuse(reason)) }
}
