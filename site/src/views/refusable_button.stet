// A button for a move that may be refused.
import widgets/toasts
import ../rules/refusal { Refusal }
import ../words { excuse }

// It's disabled if there's a refusal, and its tooltip says why. A finger can't open a tooltip, so a
// tap says why too. A disabled button still hears pointerup, and a scroll doesn't send it.
pub view RefusableButton(refusal: Refusal?, children: view(), ...button) {
  <button
    data-tip={refusal.map(excuse)}
    disabled={refusal is not none}
    on.pointerup={if event.touch and refusal is some(reason) { toasts.show(excuse(reason)) }}
    ...
  >
    children()
  </button>
}
