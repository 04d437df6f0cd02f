part of power

// `tips` divides the coalitions by whether they have the last bloc. Any other bloc would do as
// well.
proof fn any_bloc_can_go_first(others: [Size], at: Int, size: Int, needed: Int) {
  require 0 <= at < others.size
  claim tips(others, size, needed)
    == tips(others.without(at), size, needed)
      + if others[at] == 0 { 0 } else { tips(others.without(at), size, needed - others[at]) }
  decreases others.size

  spec last = others[others.size - 1]
  spec rest = others[..others.size - 1]
  if at == rest.size {
    prove others.without(at) == rest
  } else {
    prove others.without(at)[..rest.size - 1] == rest.without(at)
    any_bloc_can_go_first(rest, at, size, needed)
    any_bloc_can_go_first(rest, at, size, needed - last)
  }
}

// Compares two blocs over the coalitions of the rest, each with and without the other of the two.
proof fn bigger_tips_more(rest: [Size], small: Int, big: Int, needed: Int) {
  require 0 <= small <= big
  claim tips(rest, small, needed) + tips(rest, small, needed - big)
    <= tips(rest, big, needed) + tips(rest, big, needed - small)
  decreases rest.size

  if rest.last() is some(last) {
    bigger_tips_more(rest[..rest.size - 1], small, big, needed)
    bigger_tips_more(rest[..rest.size - 1], small, big, needed - last)
  }
}
