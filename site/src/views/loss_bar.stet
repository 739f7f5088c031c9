// A loss of coverage, as a number over a bar.
pub view LossBar(percent: Int, is_rival: Bool = false) {
  <span class="loss-bar" class.rival={is_rival} style.--fill="{percent}%">"{percent}%"</span>
}
