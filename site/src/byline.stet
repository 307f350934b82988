// The line under a match's name.
import ../../share/fence_clock { FenceClock }
import ./words

// Without `bdi`, a name that's written right to left would take the next number with it.
pub view Byline(
  host_name: Str,
  sheep_count: Int,
  fence_count: Int,
  clock: FenceClock?,
  cuts_name_short: Bool = false,
  ...p,
) {
  <p ...>
    "Hosted by "<bdi class.short-name={cuts_name_short}>{host_name}</bdi>
    " · {sheep_count} sheep · {words.fences(fence_count)}"
    if clock is some(timed) {
      " · " <span style.white-space="nowrap">"{timed.label} a fence"</span>
    }
  </p>
}
