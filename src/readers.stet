// All that it takes to judge what's new in a story to one person.
import ./history { History }
import ./sentences { Sentence }
import ./state { State }
import ./versions { Version }

// `seen` has the versions that they've read, oldest first. The story's `history` tells a late
// reprint from a rewording, so it only matters if they've read a later version in another title.
pub data Reader { state: read State, seen: [Version], history: History? = none }

// Whether the sentence only repeats or trims what the story had before this article.
pub fn Reader.story_had_before(self, sentence: Sentence, article: Str) -> Bool {
  @history is some(history) and history.had_before(@state, sentence, article)
}
