// A loss of coverage, as a number over a bar.
pub view LossBar(percent: Int) {
  <span class="loss-bar" style.--fill="{percent}%">"{percent}%"</span>
}
