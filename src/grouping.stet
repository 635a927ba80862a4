// Sorts articles into stories, given which should go together and which never may. Articles are
// numbered from 0 here, oldest first.

pub data Pair { a: Size, b: Size } where a != b

// Returns each article's story, which is the number of the first article in it. Links are taken in
// order, and one is skipped if it would bring a separated pair together, so put the best first.
// `originals` has the first article in each one's chain of corrections.
pub fn group(originals: [Size], links: [Pair], separated: [Pair]) -> List<Size> {
  require every at, original in originals { original <= at and originals[original] == original }
  require every link in links { link.a < originals.size and link.b < originals.size }
  require every pair in separated { pair.a < originals.size and pair.b < originals.size }
  require every pair in separated { originals[pair.a] != originals[pair.b] }
  claim result.size == originals.size
  claim every at, story in result { story <= at and result[story] == story }

  // Separated articles are never in one story, whatever links them.
  claim every pair in separated { result[pair.a] != result[pair.b] }

  // A correction is always in its original's story.
  claim every at, original in originals { result[at] == result[original] }

  // Only a separation keeps linked articles apart.
  claim every link in links {
    result[link.a] == result[link.b] or is_blocked(result, link, separated)
  }

  // Only links and corrections bring articles together: if none leaves a set, no story does.
  claim every set: Set<Int> {
    if stays_within(set, originals, links) {
      every at, story in result { set.has(at) == set.has(story) }
    }
  }

  var stories = originals.list()
  for link in links {
    (x, y) = (stories[link.a], stories[link.b])
    if x == y or separated.any(pair => spans(stories, pair, x, y)) { continue }
    stories = stories.map(story => if story == max(x, y) { min(x, y) } else { story })
  }

  stories
}

fn spans(stories: [Size], pair: Pair, x: Size, y: Size) -> Bool {
  (stories[pair.a] == x and stories[pair.b] == y) or (stories[pair.a] == y and stories[pair.b] == x)
}

// Whether some article in one of the link's stories has been separated from one in the other.
spec fn is_blocked(stories: [Size], link: Pair, separated: [Pair]) -> Bool {
  any pair in separated {
    (stories.get(pair.a) == stories.get(link.a) and stories.get(pair.b) == stories.get(link.b))
      or (stories.get(pair.a) == stories.get(link.b) and stories.get(pair.b) == stories.get(link.a))
  }
}

spec fn stays_within(set: Set<Int>, originals: [Size], links: [Pair]) -> Bool {
  every at, original in originals { set.has(at) == set.has(original) }
    and every link in links { set.has(link.a) == set.has(link.b) }
}
