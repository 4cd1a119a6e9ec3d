// Small populations that are drawn as text, with a letter for each agent's group.

import neighbors { Places, Population, Rules, Score }
import ./boards { like_share }

// A row of houses, with a dot for each empty one.
pub fn row(picture: Str) -> Population<Char> {
  var agents = List<Char>(), homes = List<Int>()
  for place, color in picture.char_list() {
    if color == '.' { continue }
    agents.push(color)
    homes.push(place)
  }

  Population(Places.grid(picture.size, 1), agents, homes)
}

pub fn wanting(share: Score) -> Rules<Char> { Rules<Char> { score: like_share, content_at: share } }
