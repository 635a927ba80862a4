// Sorts articles into stories, given which should go together and which never may. Articles are
// numbered from 0 here, oldest first.

pub data Pair { a: Size, b: Size } where a != b

// Returns each article's story, which is the number of the first article in it. Links are taken in
// order, and one is skipped if it would bring a separated pair together, so put the best first.
pub fn group(count: Size, links: [Pair], separated: [Pair]) -> List<Size> {
  require every link in links { link.a < count and link.b < count }
  require every pair in separated { pair.a < count and pair.b < count }
  claim result.size == count
  claim every at, story in result { story <= at and result[story] == story }

  // Separated articles are never in one story, whatever links them.
  claim every pair in separated { result[pair.a] != result[pair.b] }

  // Only a separation keeps linked articles apart.
  claim every link in links {
    result[link.a] == result[link.b] or is_blocked(result, link, separated)
  }

  // Only a chain of links brings articles together: if no link leaves a set, no story does.
  claim every set: Set<Int> {
    if stays_within(set, links) {
      every at, story in result { set.has(at) == set.has(story) }
    }
  }

  var stories = List.filled_by(count, at => Size(at))
  for link in links {
    (x, y) = (stories[link.a], stories[link.b])
    if x == y or separated.any(pair => spans(stories, pair, x, y)) { continue }
    stories = stories.map(story => if story == max(x, y) { min(x, y) } else { story })
  }

  stories
}

fn spans(stories: [Size], pair: Pair, x: Size, y: Size) -> Bool {
  (stories[pair.a] == x and stories[pair.b] == y) or (stories[pair.a] == y and stories[pair.b] == x)
}

// Whether some article in one of the link's stories has been separated from one in the other.
spec fn is_blocked(stories: [Size], link: Pair, separated: [Pair]) -> Bool {
  any pair in separated {
    (stories.get(pair.a) == stories.get(link.a) and stories.get(pair.b) == stories.get(link.b))
      or (stories.get(pair.a) == stories.get(link.b) and stories.get(pair.b) == stories.get(link.a))
  }
}

spec fn stays_within(set: Set<Int>, links: [Pair]) -> Bool {
  every link in links { set.has(link.a) == set.has(link.b) }
}
