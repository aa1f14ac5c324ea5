// Puts a side's count into words, for every sentence that has one.

import ./model { End, Role }

// One side of a relationship, with as much of the other as its words depend on.
pub data SideWords { end: End, role: Role?, other_role: Role?, is_self_relationship: Bool }

pub fn SideWords.opposite(self) -> SideWords {
  SideWords { ..self, end: @end.other(), role: @other_role, other_role: @role }
}

// What each record on this side has, as in "3 members". With no role, that's so many of `noun`, as
// in "3 Person". In a self-relationship a type's name can't say which side is meant, so the words
// have to, and a role that could be taken for the other side is followed by its direction.
pub fn SideWords.count(self, count: Int, noun: Str) -> Text {
  if not @is_self_relationship { return "{count} {@role?.words_for(count) else noun}" }

  words = @self_words(count)
  if @role is not none and words == @opposite().self_words(count) {
    "{count} {words} ({@end.direction()})"
  } else {
    "{count} {words}"
  }
}

fn SideWords.self_words(self, count: Int) -> Text {
  given = @role else return "{@end.direction()} {link_or_links(count)}"
  given.words_for(count)
}

// `with_noun` would put commas in the number.
pub fn link_or_links(count: Int) -> Str {
  if count == 1 { "link" } else { "links" }
}

// Whatever their roles, the two sides of a self-relationship never put a count in the same words.
pub proof fn sides_never_read_alike(side: SideWords, count: Int, noun: Str, other_noun: Str) {
  require side.is_self_relationship
  claim side.count(count, noun) != side.opposite().count(count, other_noun)

  // With no roles, the words already differ, since one starts "outgoing" and the other "incoming".
  (near, far) = (side.self_words(count), side.opposite().self_words(count))
  if side.role is none and side.other_role is none { prove near[0] != far[0] }
}
