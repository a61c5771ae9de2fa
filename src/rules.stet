// The terms in which `tidy` states its claims.

part of tidier

spec fn Tidied.keeps(self, index: Int) -> Bool { @kept.any(word => word.index == index) }

spec fn Tidied.deletes(self, index: Int) -> Bool {
  @deletions.any(deletion => deletion.index == index)
}

spec fn Tidied.is_in_order(self) -> Bool {
  (every at in 1..@kept.size { @kept[at - 1].index < @kept[at].index })
    and every at in 1..@deletions.size { @deletions[at - 1].index < @deletions[at].index }
}

// This word is kept, or else the same word is, later in its turn.
spec fn keeps_copy(kept: [KeptWord], words: [Word], tokens: [Token], index: Int) -> Bool {
  0 <= index < tokens.size and any word in kept {
    word.index < tokens.size
      and tokens[word.index].key == tokens[index].key
      and is_one_turn(words, index, word.index)
  }
}

// No word of this double is deleted, wherever it's said.
spec fn Tidied.spares(self, double: [Text], tokens: [Token]) -> Bool {
  every at in 0..tokens.size {
    if is_said_at(tokens, at, double) {
      every deletion in @deletions { not (at <= deletion.index < at + double.size) }
    }
  }
}

spec fn Tidied.deletes_only_punctuation_in(self, ruling: Ruling) -> Bool {
  every deletion in @deletions {
    if ruling.covers(deletion.index) { is_only_punctuation(deletion.word.text) }
  }
}

spec fn Tidied.deletes_whole_turn(self, words: [Word], index: Int) -> Bool {
  every word in @kept {
    not is_one_turn(words, min(word.index, index), max(word.index, index))
  }
}

spec fn KeptWord.is_from(self, words: [Word]) -> Bool {
  word = words.get(@index) else return false
  @speaker == word.speaker and @start == word.start and @end == word.end
}

// A `Written` has only punctuation outside its word.
spec fn is_as_said(text: Str, said: Str) -> Bool {
  any written: Written {
    written.has_text(text) and written.has_word_of(Written(said))
  }
}

spec fn Deletion.is_from(self, words: [Word]) -> Bool {
  @index < words.size and @word == words[@index]
}

// Nobody else speaks between a deleted word and its restart, or the word that repeats it.
spec fn Deletion.stays_in_turn(self, words: [Word]) -> Bool {
  is_one_turn(words, @index, @restart else @index)
    and is_one_turn(words, @index, @repeated_at else @index)
}

spec fn is_one_turn(words: [Word], first: Int, last: Int) -> Bool {
  0 <= first <= last < words.size
    and every at in first + 1..last + 1 { words[at].speaker == words[at - 1].speaker }
}

spec fn Deletion.is_repeated_in_restart(self, words: [Word]) -> Bool {
  restart = @restart else return false
  echo = @repeated_at else return false
  @index < restart <= echo < words.size and key_of(words[echo].text) == key_of(@word.text)
}

spec fn Deletion.reports(self, entry: Removal?) -> Bool {
  removal = entry else return false
  @reason == removal.reason and @restart == removal.restart and @repeated_at == removal.repeated_at
}

spec fn is_repair_of(text: Str, said: Written) -> Bool {
  any written: Written {
    written.has_text(text)
      and is_same_but_for_capital(written.core.chars.remaining(), said.core.chars.remaining())
  }
}

spec fn Deletion.removal(self) -> Removal {
  Removal { index: @index, reason: @reason, restart: @restart, repeated_at: @repeated_at }
}

spec fn Tidied.kept_flags(self, size: Int) -> [Bool] {
  range_list(0, size).map(index => @kept.any(word => word.index == index))
}

// The word isn't a negation or a number, and isn't in a note, in any listed correction phrase, or
// in a listed double whose words are all in its passage.
spec fn is_ordinary(tokens: [Token], index: Int, lexicon: Lexicon) -> Bool {
  token = tokens.get(index) else return false
  not token.is_essential()
    and not token.is_in_split_negation
    and not token.is_in_note
    and not may_be_in_double(tokens, index, lexicon.doubles.listed)
    and not is_word_of(token.key, lexicon.corrections.listed)
}

spec fn KeptWord.keeps_any_note(self, tokens: [Token], is_kept: [Bool]) -> Bool {
  token = tokens.get(@index) else return false
  not token.is_in_note or any written: Written {
    written.has_text(@text)
      and written.core == token.written.core
      and (written.has_no_new_mark(token.written) or not opens_sentence(tokens, is_kept, @index))
  }
}

spec fn Ruling.covers(self, index: Int) -> Bool { @first <= index <= @last }

// A strike that wasn't refused covers this word.
spec fn Tidied.strikes(self, rulings: [Ruling], index: Int) -> Bool {
  any ruling in rulings {
    ruling.kind == :strike and ruling.covers(index) and not is_refused(ruling, @refusals)
  }
}
