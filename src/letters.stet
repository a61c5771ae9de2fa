// Finds where a speaker is spelling something out, as in "H A W A I I".

part proofs/letters

import unicode
import ../tidier { Word }
import ./pieces { is_letter_a_piece }
import ./tokens { Token, lie_in }

pub fn mark(edit tokens: [Token], words: [Word]) {
  require tokens.size == words.size
  proved require every token in tokens { not token.is_spelled }
  claim are_spellings_borne_out(tokens, words)

  is_spelled = find_spelled(tokens, words)
  for at, edit token in tokens {
    if is_spelled[at] { token.is_spelled = true }
  }

  proof spellings_last(tokens, old tokens, words)
}

// "A" and "I" are words too, so it takes another letter to show that a run of them is a spelling.
fn find_spelled(tokens: [Token], words: [Word]) -> List<Bool> {
  require tokens.size == words.size
  claim result.size == tokens.size
  claim every at, is_found in result { not is_found or is_in_spelling(tokens, words, at) }

  links = link_letters(tokens, words)
  var is_spelled = List.filled(tokens.size, false)
  var next_word: Str = ""  // The next in this passage that's neither a letter nor a filler.
  for at, token in reverse tokens {
    invariant every i, is_found in is_spelled { not is_found or is_in_spelling(tokens, words, i) }

    if shows_spelling(token)
        and not is_letter_a_piece(token, next_word, is_beside_capital(tokens, at, links[at])) {
      is_spelled[at] = true
    }

    if is_spelled[at] and links[at] is some(previous) {
      proof spelling_spreads(tokens, words, previous, at)
      is_spelled[previous] = true
    }

    if is_other_word(token) { next_word = token.key }
    if token.starts_passage { next_word = "" }
  }

  for at, link in links {
    if link is some(previous) and is_spelled[previous] { is_spelled[at] = true }
  }

  is_spelled
}

// Returns, for each letter, the position of the one before it in its speaker's run of letters.
fn link_letters(tokens: [Token], words: [Word]) -> List<Size?> {
  require tokens.size == words.size
  claim result.size == tokens.size
  claim every at, link in result {
    if link is some(previous) { is_one_run_of_letters(tokens, words, previous, at) }
  }

  var links = List<Size?>.filled(tokens.size, none), passage_start: Size = 0
  var latest = Map<Text, Size>()  // The last letter of each speaker whose run may go on.
  for at, token in tokens {
    invariant passage_start <= at
    invariant every speaker, last in latest {
      last < at
        and words[last].speaker == speaker
        and tokens[last].key.char_count() == 1
        and keeps_spelling(tokens, words, last, at)
    }

    speaker = words[at].speaker
    if token.starts_passage { passage_start = at }
    if is_letter(token) and not token.is_in_note {
      if not token.written.opens_quote() { links[at] = latest.get(speaker) }
      latest[speaker] = at
    }

    if latest.get(speaker) is some(last)
        and ends_run(token, last >= passage_start)
        and not encloses_filler(tokens, at) {
      _ = latest.swap_remove(speaker)
    }
  }

  links
}

// The marks on fillers that are a passage by themselves, as "Um." and "(uh)" are, don't count.
fn ends_run(token: Token, passage_has_letter: Bool) -> Bool {
  if not token.written.has_word() { return false }

  has_stop = token.ending is :stop | :question
  if token.is_in_note { return has_stop and token.pauses_speech() }
  is_other_word(token) or (passage_has_letter and (has_stop or token.written.closes_quote()))
}

// Reports whether this is a mark that's listed as a word beside its filler, as in "( uh )".
fn encloses_filler(tokens: [Token], at: Size) -> Bool {
  require at < tokens.size

  inside = if tokens[at].is_lone_opener { at + 1 } else { at - 1 }
  tokens[at].written.is_lone_quote() and (tokens.get(inside)?.may_be_filler else false)
}

// Any letter but "I" and the article "a" is taken for a spelled one, even when it stands alone.
pub fn is_spelled_letter(token: Token) -> Bool {
  token.is_spelled
    or (is_letter(token)
      and token.key != "i"
      and (token.written.is_capitalized() or not token.is_lead_in))
}

// Reports whether these words are letters of a spelling, apart from any fillers that stayed.
pub fn are_spelled(tokens: [Token], positions: [Size]) -> Bool {
  require lie_in(positions, tokens)

  positions.any(index => tokens[index].is_spelled)
    and positions.all(index => tokens[index].is_spelled or tokens[index].may_be_filler)
}

fn shows_spelling(token: Token) -> Bool {
  is_letter(token) and token.key != "i" and not token.is_lead_in and not token.written.is_cut_off()
}

// `previous` is the position of the letter before this one in its run.
fn is_beside_capital(tokens: [Token], at: Size, previous: Size?) -> Bool {
  require at < tokens.size, (previous else at) < tokens.size

  (previous is some(before) and tokens[before].written.is_capitalized())
    or (tokens.get(at + 1) is some(after)
      and not after.starts_passage
      and is_letter(after)
      and after.written.is_capitalized())
}

fn is_other_word(token: Token) -> Bool {
  token.written.has_word() and not is_letter(token) and not token.may_be_filler
}

// In a script with no capitals, one character is often a whole word.
fn is_letter(token: Token) -> Bool {
  token.key.char_count() == 1 and token.key.chars.all(unicode.is_lower)
}

pub spec fn are_spellings_borne_out(tokens: [Token], words: [Word]) -> Bool {
  every index, token in tokens {
    if token.is_spelled { is_in_spelling(tokens, words, index) }
  }
}

// This word is in a run of letters with one that's no word by itself.
spec fn is_in_spelling(tokens: [Token], words: [Word], index: Int) -> Bool {
  opaque

  any at, other in tokens {
    other.key != "i"
      and not other.is_lead_in
      and is_one_run_of_letters(tokens, words, min(at, index), max(at, index))
  }
}

spec fn is_one_run_of_letters(tokens: [Token], words: [Word], first: Int, last: Int) -> Bool {
  0 <= first <= last < tokens.size == words.size
    and tokens[first].key.char_count() == 1
    and tokens[last].key.char_count() == 1
    and words[first].speaker == words[last].speaker
    and keeps_spelling(tokens, words, first, last)
}

// Up to `end`, the speaker at `first` says only fillers, and letters that end no sentence.
spec fn keeps_spelling(tokens: [Token], words: [Word], first: Int, end: Int) -> Bool {
  0 <= first and end <= tokens.size == words.size and every at in first..end {
    if words[at].speaker == words[first].speaker and tokens[at].is_spoken() {
      tokens[at].may_be_filler
        or tokens[at].written.is_lone_quote()
        or (tokens[at].key.char_count() == 1 and tokens[at].ending is not (:stop | :question))
    }
  }
}
