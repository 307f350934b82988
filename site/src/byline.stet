// The line under a match's name.
import ./words

// Without `bdi`, a name that's written right to left would take the next number with it.
pub view Byline(host_name: Str, sheep_count: Int, fence_count: Int, ...p) {
  <p ...>
    "Hosted by "<bdi>{host_name}</bdi>" · {sheep_count} sheep · {words.fences(fence_count)}"
  </p>
}
