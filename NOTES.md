# Notes

## Open questions about the spec
- **Should the changes that only a copy of weight 0 gives wait until the other splices have been tried?** They're ranked by doubt like any others, as the owner asked, so many cheap ones can still use up the budget ahead of the right splice. That takes a right splice with some doubt, and a useless copy that's close to the data, as zeros are to a sparse block. The README says that leaving the copy out is safer.

## Rules that must always hold
1. I only get a message back if it passed my check, and if my check passes one, that's the one I get.
2. A bit on which all of my readable copies agree is never changed, even by a header.
3. My check never sees the same candidate twice.
4. No candidate is tried while a less doubtful one is still waiting. With a gap, every splice counts as less doubtful than any other candidate.
5. My check runs no more often than my budget allows. I'm told "out of budget" if candidates were left, and "exhausted" only if none were.
6. What a copy holds in its unreadable ranges makes no difference, to the stretches either.
7. A copy is named as the source of a bit exactly when it read the bit that way.
8. Past the header, the ranges to reread cover every disputed bit if the budget ran out, and every agreed bit if the candidates did.
9. `merge` doesn't panic on copies that hold up to 1 TiB between them.
10. With just two fully readable copies of equal weight, one of which begins with my header, if I gave one, and passes my check, a budget of 2 recovers a message, whichever copy I list first.
11. When the budget runs out, every hole is listed ahead of every byte that some copy could read.
12. With a gap, if any splice passes my check, a budget of the number of splices recovers a message, and no splice with a smaller sum of margins passes.
13. With a gap, a recovery lists every stretch. A copy is named as the source of one exactly when it could read all of it, and read it as the message has it.
14. Every message that my check sees begins with the header that I gave, and so does any that I get back.
15. If my copies leave no hole and all their weights are above 0, then listing copies of weight 0 after them keeps every stretch's range as it was, and every splice is still a splice. They can still get my header refused, but only in a byte that none of my other copies could read (rule 2).
16. With a gap, every disputed byte that isn't a hole is in exactly one stretch. The rules above cover the stretches of contested bytes and those of the other disputed bytes alike.

## Other rules that a user would notice
- The header's bits aren't put to the vote, add no doubt and aren't disputed. Its bytes aren't holes, and are in no stretch and no range to reread. The rest is merged as if the copies began after it, and the lines below are about that rest. Positions count from the start of the whole message.
- Copies that don't fit together are reported first, then a header that's longer than they are, and then the first byte of a header that would change an agreed bit. All three are refused even with a budget of 0.
- A tied vote goes to the first copy that could read the bit, or to 0 if none could.
- A bit's margin is the weight by which its vote was won. A candidate's doubt is the sum of the margins of the votes that it overrules.
- A bit that no copy could read is disputed, and is guessed, beginning with 0. So if zeros pass the check, a block that nobody could read is recovered as zeros, with empty `sources`.
- A copy's own candidate has that copy's bits wherever it's readable, and the vote's bits elsewhere. Every copy has one, including a partial reread and a copy of weight 0.
- The voted message is the first try. After that, among equally doubtful candidates, the copies' own come first, in the order of the copies. They never go ahead of a less doubtful candidate, so an intact copy that's outvoted may lie beyond the budget.
- An own candidate that equals the voted message or an earlier copy's isn't tried again, and nor is one when its turn among the rest comes. Passing over it uses none of the budget.
- With a gap, of two other equally doubtful splices, the one with fewer changes is tried first. After that, changes are ranked by doubt, then by position, and then by the first copy whose own candidate has the version. The splice whose first-ranked change is earlier goes first, and so on through their changes.
- A change's position is that of its stretch, whichever bits it overrules there, or else that of the bit of a hole that it guesses.
- Of two other equally doubtful candidates, the one that overrules fewer votes is tried first. After that, the one whose narrowest vote is narrower or earlier in the message goes first, and so on through their votes.
- Once every splice is refused, the other candidates follow in the order that they'd have without a gap. No splice is tried again, and passing over one uses none of the budget.
- A copy of weight 0 can't swing a vote that isn't tied, but it still makes a bit disputed by disagreeing, gives versions and is named as a source. It never makes a byte contested, which goes by each copy's weight for the very bit that was read both ways.
- A budget of 0 is allowed, and calls the check no times. A budget that just covers every candidate ends as "exhausted".
- A hole is a byte that's unreadable in every copy. A byte that only a copy of weight 0 could read isn't one. A hole has margin 0 and is disputed, and isn't listed after "exhausted".
- Holes are listed first, in order of position. Neighboring holes are joined into one range, and a hole is never joined to a byte that isn't one.
- Other neighboring bytes to reread are joined into one range if they have the same margin and are both disputed or both not. Of ranges with the same margin, disputed ones come first, and then earlier ones.
- An empty unreadable range is allowed. One that's reversed or runs past the end is refused, and isn't trimmed.
- `Reading.partial` panics at a span outside its bytes.
- A bit's sources are listed in increasing order.
