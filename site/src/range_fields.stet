// What the editor and "Change ranges" both draw for a line's range.
import editing { Draft }
import ../../share/job { Quantity }

pub view RangeHint() {
  <p class="muted prose">
    "A measured or counted line can have a lowest and a highest likely quantity, which builders never see. If you leave both blank, 25% either side is assumed."
  </p>
}

pub view RangeEnd(name: Str, number: Int, edit value: Draft<Quantity?>) {
  <input
    class="figure"
    aria-label="{name} {number}"
    placeholder={name}
    inputmode="decimal"
    autocomplete="off"
    value={edit @value}
  />
}
