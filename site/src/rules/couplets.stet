// How a poem's lines pair up. Lines 1 and 2 are a couplet, as are 3 and 4, and so on, whether or
// not they have words. A last line with no partner is one by itself.

// The first couplet's number is 1.
pub fn couplet_number(at: Size) -> Size { at / 2 + 1 }

pub fn couplet_start(at: Size) -> Size { at - at % 2 }

pub fn starts_couplet(at: Size) -> Bool { couplet_start(at) == at }

// Just past the couplet that holds this line, in a poem of `count` lines.
pub fn couplet_end(at: Size, count: Size) -> Size { min(couplet_start(at) + 2, count) }

// Each couplet that has words, as the positions of those of its lines that do.
pub fn written_couplets(lines: [Str]) -> List<List<Size>> {
  var couplets = List<List<Size>>()
  for at, text in lines {
    if starts_couplet(at) { couplets.push([]) }
    if not text.is_blank() { couplets[couplets.size - 1].push(at) }
  }

  couplets.filter(couplet => not couplet.is_empty())
}
