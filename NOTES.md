# Notes

## Rules that must always hold
1. I only get a message back if it passed my check, and if my check passes one, that's the one I get.
2. A bit on which all of my readable copies agree is never changed, even by a header.
3. My check never sees the same candidate twice.
4. No candidate is tried while a less doubtful one is still waiting. With a gap, every splice counts as less doubtful than any other candidate. So if any splice passes my check, a budget of the number of splices recovers a message, and no splice with a smaller sum of margins passes.
5. My check runs no more often than my budget allows. I'm told "out of budget" if candidates were left, and "exhausted" only if none were.
6. What a copy holds in its unreadable ranges makes no difference.
7. A recovery lists every disputed bit. With a gap, it lists every stretch too, and every disputed byte that isn't a hole is in exactly one. A copy is named as the source of a bit or a stretch exactly when it could read all of it, and read it as the message has it.
8. Past the header, the ranges to reread cover every agreed bit if the candidates ran out. If the budget did, they cover every disputed bit, and every hole is ahead of every byte that some copy could read.
9. `merge` doesn't panic on copies that hold up to 1 TiB between them.
10. With just two fully readable copies of equal weight, one of which begins with my header, if I gave one, and passes my check, a budget of 2 recovers a message, whichever copy I list first.
11. Every message that my check sees begins with the header that I gave, and so does any that I get back.
12. If my copies leave no hole and all their weights are above 0, then listing copies of weight 0 after them keeps every stretch's range as it was, and every splice is still a splice. They can get my header refused only in a byte that none of my other copies could read.

## Other rules that a user would notice
- An empty unreadable range is allowed. One that's reversed or runs past the end is refused, and isn't trimmed.
- A budget of 0 is allowed. Copies or a header that don't fit are refused even then.
- Every copy has an own candidate, including a partial reread and a copy of weight 0.
- Passing over a candidate that was already tried, as the voted message, a copy's own or a splice, uses none of the budget.
- Of two equally doubtful candidates that are no copy's own, the one that overrules fewer votes is tried first. After that, the one whose narrowest vote is narrower or earlier in the message goes first, and so on through their votes.
- With a gap, such ties among splices go by their changes instead. If two have as many, the one whose first-ranked change is earlier goes first, and so on through their changes.
- Changes are ranked by doubt, then by position, and then by the first copy whose own candidate has the version. A change's position is that of its stretch, whichever bits it overrules there, or else that of the bit of a hole that it guesses.
- Neighboring bytes to reread are joined into one range if they have the same margin and are both disputed or both not. A hole has margin 0 and is disputed, but is only joined to other holes.
- Of the other ranges to reread with the same margin, disputed ones come first, and then earlier ones.
- Sources are listed in increasing order.
