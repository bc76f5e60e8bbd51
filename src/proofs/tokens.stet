part of tokens

proof fn space_splits_tokens(before: [Char], after: [Char]) {
  claim tokens_in(before + [' '] + after) == tokens_in(before) + tokens_in(after)
}

proof fn space_splits_stems(before: [Char], after: [Char]) {
  claim stems_in(before + [' '] + after) == stems_in(before) + stems_in(after)

  space_splits_tokens(before, after)
}

proof fn trailer_joins_last_token(chars: [Char], trailer: Char) {
  require is_trailer(trailer)
  claim tokens_in(chars + [trailer]).map(token => stem_of(token))
    == tokens_in(chars).map(token => stem_of(token))
}

proof fn trailer_is_ignored(chars: [Char], trailer: Char) {
  require is_trailer(trailer)
  claim stems_in(chars + [trailer]) == stems_in(chars)

  trailer_joins_last_token(chars, trailer)
}
