// The bars that compare sums of money. They only repeat figures that are written beside them, so
// screen readers skip them.

pub view Bar(children: view(), ...div) {<div class="bar" aria-hidden="true" ...>children()</div>}

// `kind` is "usable", "trimmed", "released" or "others", which is what the other investors would
// have without this one. `scale` is the amount that would fill the bar.
pub view Segment(kind: Literal, amount: Int, scale: Int) {
  if amount > 0 {
    <span class={kind} style.width="{percent_of(amount, scale)}%"></span>
  }
}

pub view Key(kind: Literal, children: view()) {
  <span class="key"><i class={kind}></i>children()</span>
}

pub fn percent_of(amount: Int, scale: Int) -> F64 {
  (F64(amount) * 1000.0 / F64(max(scale, 1))).round() / 10.0
}
