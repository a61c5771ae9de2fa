part of passages

proof fn doubles_extend(
  tokens: [Token],
  earlier: [Token],
  start: Int,
  end: Int,
  listed: [List<Text>],
) {
  require 0 <= start < end <= tokens.size == earlier.size
  require start == 0 or tokens[start].starts_passage,
    end == tokens.size or tokens[end].starts_passage
  require every i in 0..start { tokens[i] == earlier[i] }
  require has_doubles_marked(earlier, start, listed),
    has_doubles_marked(tokens[start..end], end - start, listed)
  claim has_doubles_marked(tokens, end, listed)

  prove every at in start..end {
    every keys in listed {
      if is_said_at(tokens, at, keys) {
        at + keys.size <= end and is_said_at(tokens[start..end], at - start, keys)
      }
    }
  }
}

proof fn listings_extend(
  tokens: [Token],
  earlier: [Token],
  start: Int,
  end: Int,
  listed: [List<Text>],
) {
  require is_one_passage(tokens, start, end - 1), tokens.size == earlier.size
  require every i, token in tokens {
    token.key == earlier[i].key and token.starts_passage == earlier[i].starts_passage
  }

  claim every i in 0..tokens.size {
    if is_listed(earlier, i, listed) { is_listed(tokens, i, listed) }
  }

  claim every i in start..end {
    if is_in_phrase(keys_in(tokens[start..end]), i - start, listed) { is_listed(tokens, i, listed) }
  }

  prove every a in 0..end - start {
    every b in 0..end - start + 1 {
      if is_phrase(keys_in(tokens[start..end]), a, b, listed) {
        is_phrase(keys_in(tokens), start + a, start + b, listed)
          and is_one_passage(tokens, start + a, start + b - 1)
      }
    }
  }
}

proof fn double_words_extend(
  tokens: [Token],
  earlier: [Token],
  start: Int,
  end: Int,
  listed: [List<Text>],
) {
  require is_one_passage(tokens, start, end - 1), tokens.size == earlier.size
  require every i, token in tokens {
    token.key == earlier[i].key and token.starts_passage == earlier[i].starts_passage
  }

  require are_doubles_listed(tokens[start..end], listed)
  claim every i in 0..tokens.size {
    if may_be_in_double(earlier, i, listed) { may_be_in_double(tokens, i, listed) }
  }

  claim every i in start..end {
    if tokens[i].is_in_double { may_be_in_double(tokens, i, listed) }
  }
}

proof fn sparing_extends(tokens: [Token], earlier: [Token], start: Int, end: Int) {
  require is_one_passage(tokens, start, end - 1), tokens.size == earlier.size
  require every i, token in tokens {
    token.written == earlier[i].written
      and token.follows_lone_quote == earlier[i].follows_lone_quote
      and token.starts_passage == earlier[i].starts_passage
  }

  claim every i in 0..start {
    if may_be_spared(earlier, i) { may_be_spared(tokens, i) }
  }

  claim every at in start..end {
    every i in start..end {
      if tokens[at].may_spare_fillers() { may_be_spared(tokens, i) }
    }
  }
}

pub proof fn listed_words_are_on_list(tokens: [Token], listed: [List<Text>]) {
  claim every at, token in tokens {
    if is_listed(tokens, at, listed) { is_word_of(token.key, listed) }
  }
}
