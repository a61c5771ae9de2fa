# Notes

## Rules that must always hold
1. Every word in the tidy version is one that I said, in the order that I said it, with my name and
   its time.
2. No word disappears without a reason being given.
3. A "not" or a number of mine is removed only when I said it again in the restart.
4. My words are never removed because somebody else said them too.
5. A listed double, such as "had had", survives.
