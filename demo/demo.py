"""Tidies one sentence from Python."""

from datetime import timedelta

from stet_tidier import Strength, Vocabulary, Word, tidy

said = "We went to, uh, we went to the, I mean, to a meeting."
step = timedelta(milliseconds=300)
words = [Word(text, "Ann", step * at, step * (at + 1)) for at, text in enumerate(said.split())]

tidied = tidy(words, Strength.medium, Vocabulary(fillers=["uh", "um"], corrections=["I mean"]))
print(tidied.text())
for deletion in tidied.deletions:
    print(deletion.word.start.total_seconds(), deletion.word.text, deletion.reason.name)
