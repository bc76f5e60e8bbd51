part of tokens

proof fn space_splits_tokens(before: [Char], after: [Char]) {
  claim tokens_in(before + [' '] + after) == tokens_in(before) + tokens_in(after)
}

proof fn token_is_not_split(token: [Char]) {
  require not token.any(char => char.is_space())
  claim tokens_in(token) == [token]
}

proof fn lookahead_splits(before: [List<Char>], after: [List<Char>], next: Bool) {
  claim is_number_next(before + after, next) == is_number_next(before, is_number_next(after, next))

  if before.size > 0 { lookahead_splits(before[1..], after, next) }
}

proof fn stems_split(before: [List<Char>], after: [List<Char>], next: Bool) {
  claim stems_of(before + after, next)
    == stems_of(before, is_number_next(after, next)) + stems_of(after, next)
  decreases after.size

  if after.last() is some(last) {
    rest = after[..after.size - 1]
    lookahead_splits(rest, [last], next)
    stems_split(before, rest, is_number_next([last], next))
  }
}

proof fn stems_grow(tokens: [List<Char>], at: Int) {
  require 0 <= at < tokens.size

  spec next = is_number_next(tokens[at + 1..], false)
  claim stems_of(tokens[..at + 1], next)
    == stems_of(tokens[..at], is_number_next(tokens[at..], false)) + token_stems(tokens[at], next)
}

pub proof fn Tokens.runs_join(self, start: Int, middle: Int, end: Int) {
  require 0 <= start <= middle <= end <= @size()
  claim @run_stems(start, end) == @run_stems(start, middle) + @run_stems(middle, end)

  lookahead_splits(@items[middle..end], @items[end..], false)
  stems_split(@items[start..middle], @items[middle..end], @is_number_from(end))
}

pub proof fn Tokens.run_has_no_new_stem(self, start: Int, end: Int) {
  require 0 <= start <= end <= @size()
  claim every stem in @run_stems(start, end) { @run_stems(0, @size()).has(stem) }

  @runs_join(0, start, end)
  @runs_join(0, end, @size())
}

proof fn empty_tokens_are_ignored(tokens: [List<Char>], next: Bool) {
  claim stems_of(tokens.filter(token => token.size > 0), next) == stems_of(tokens, next)

  if tokens.last() is some(last) {
    empty_tokens_are_ignored(tokens[..tokens.size - 1], is_number_next([last], next))
  }
}

pub proof fn Tokens.run_reads_alone(self, start: Int, at: Int) {
  require 0 <= start <= at < @size(), not has_bound_stem(@run_stems(at, at + 1))
  require @reads_alone(start, at) or not @is_blank(at)
  claim @reads_alone(start, at + 1)
}

proof fn mark_joins_last_token(chars: [Char], mark: Mark) {
  spec tokens = tokens_in(chars)
  claim tokens.size > 0
  claim tokens_in(chars + [mark]) == tokens[..tokens.size - 1] + [tokens[tokens.size - 1] + [mark]]
}

proof fn mark_keeps_stem(token: [Char], mark: Mark, next: Bool) {
  claim token_stems(token + [mark], next) == token_stems(token, false)
}

proof fn mark_is_no_number(token: [Char], mark: Mark, next: Bool) {
  claim is_number_next([token + [mark]], next) == is_number_next([token], false)
}

// A number that comes next makes a sign of the trailer >, but not of a mark.
proof fn mark_is_ignored(chars: [Char], mark: Mark, next: Bool) {
  claim stems_of(tokens_in(chars + [mark]), next) == stems_in(chars)

  mark_joins_last_token(chars, mark)
  tokens = tokens_in(chars)
  mark_keeps_stem(tokens[tokens.size - 1], mark, next)
  mark_is_no_number(tokens[tokens.size - 1], mark, next)
}

proof fn mark_splits_stems(before: [Char], mark: Mark, after: [Char]) {
  claim stems_in(before + [mark] + [' '] + after) == stems_in(before) + stems_in(after)

  space_splits_tokens(before + [mark], after)
  stems_split(tokens_in(before + [mark]), tokens_in(after), false)
  mark_is_ignored(before, mark, is_number_next(tokens_in(after), false))
}

proof fn bare_has_no_leaders(token: [Char]) { claim bare_of(bare_of(token)) == bare_of(token) }

proof fn first_token_splits(token: [Char], rest: [Char]) {
  require not token.any(char => char.is_space()), rest.size == 0 or rest[0].is_space()
  claim tokens_in(token + rest) == [token] + tokens_in(rest)[1..]
}

proof fn leaders_are_ignored(token: [Char], rest: [Char]) {
  require not token.any(char => char.is_space()), rest.size == 0 or rest[0].is_space()
  claim stems_in(bare_of(token) + rest) == stems_in(token + rest)

  bare_has_no_leaders(token)
  first_token_splits(token, rest)
  first_token_splits(bare_of(token), rest)
  stems_split([token], tokens_in(rest)[1..], false)
  stems_split([bare_of(token)], tokens_in(rest)[1..], false)
}

proof fn last_token_splits(rest: [Char], token: [Char]) {
  require not token.any(char => char.is_space()), rest.size == 0 or rest[rest.size - 1].is_space()

  spec tokens = tokens_in(rest)
  claim tokens_in(rest + token) == tokens[..tokens.size - 1] + [token]

  token_is_not_split(token)
  if rest.size > 0 {
    prove rest + token == rest[..rest.size - 1] + [rest[rest.size - 1]] + token
  }
}

proof fn trailers_leave_leaders(token: [Char], count: Int) {
  spec bare = bare_of(token)

  require 0 <= count <= bare.size, bare[bare.size - count..].all(char => is_in_trailer(char))

  claim bare_of(token[..token.size - count]) == bare[..bare.size - count]
}

proof fn trailers_are_no_number(token: [Char], count: Int) {
  require 0 <= count <= token.size, token[token.size - count..].all(char => is_in_trailer(char))
  claim is_number_next([token[..token.size - count]], false) == is_number_next([token], false)
}

proof fn trailers_are_ignored(rest: [Char], token: [Char], count: Int) {
  require not token.any(char => char.is_space()), rest.size == 0 or rest[rest.size - 1].is_space()

  spec bare = bare_of(token)

  require 0 <= count <= bare.size, bare[bare.size - count..].all(char => is_in_trailer(char))
  require stem_of(bare[..bare.size - count]) == stem_of(bare)

  claim stems_in(rest + token[..token.size - count]) == stems_in(rest + token)

  last_token_splits(rest, token)
  last_token_splits(rest, token[..token.size - count])
  trailers_leave_leaders(token, count)
  trailers_are_no_number(token, count)
}
