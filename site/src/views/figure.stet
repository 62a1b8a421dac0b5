// One line of a `<dl class="figures">`. A figure that can't be worked out yet is a dash.
pub view Figure(label: Str, value: Text?, is_sum: Bool = false) {
  <div class.sum={is_sum}><dt>{label}</dt><dd>{value else "–"}</dd></div>
}
