"""Tidies one sentence from Python, and then overrules the guess in it."""

from datetime import timedelta

from stet_tidier import Ruling, RulingKind, Strength, Vocabulary, Word, tidy

said = "We went to, uh, we went to the, I mean, to a meeting."
step = timedelta(milliseconds=300)
words = [Word(text, "Ann", step * at, step * (at + 1)) for at, text in enumerate(said.split())]

vocabulary = Vocabulary(fillers=["uh", "um"], corrections=["I mean"])
tidied = tidy(words, Strength.medium, vocabulary)
print(tidied.text())
for deletion in tidied.deletions:
    print(deletion.word.start.total_seconds(), deletion.word.text, deletion.reason.name)

for query in tidied.queries:
    print(query.kind.name, query.first, query.last)
rulings = [Ruling(RulingKind.keep, 6, 9), Ruling(RulingKind.strike, 9, 10)]
reviewed = tidy(words, Strength.medium, vocabulary, rulings=rulings)
print(reviewed.text())
for refusal in reviewed.refusals:
    print("refused", refusal.ruling.first, refusal.ruling.last, refusal.reason.name)
