# Notes

## Open questions about the spec
- **Should each copy be tried as it stands?** "One good block among them" is taken to mean that the block can be pieced together, so a copy is only tried when its turn comes, and a perfect one can be missed. If two copies of equal weight differ in 17 bits or more, `[good, bad]` is recovered on the first try, while `[bad, good]` runs out of the default budget. The alternative is to try each whole copy before the other candidates that are as doubtful, which would mend that case and keep "least doubtful first". To find a good copy that's outvoted, whole copies would have to go ahead of less doubtful candidates too, which breaks that rule.
- **What about a bit that no copy could read?** No copies agree on it, so it counts as disputed, and the search guesses it, beginning with 0. A wide hole then uses up the budget, and is reported as a range to reread. But if zeros pass the check, as they do where a block holds its own sum, then a block that nobody could read is "recovered" as zeros, and only its empty `sources` show that. The alternative is never to guess, or to guess only up to some number of bits, and to report the hole.
- **Should a hole be reread before a tie?** Ranges are ranked by their narrowest margin, which is 0 both for a byte that no copy read and for one with a single tied bit, and then by position. So a caller who rereads only the first few can miss a hole of 32 unknown bits in favor of three single bits that the search could have settled. The alternative is to put first the bytes with the most disputed bits.
- **How doubtful is a candidate?** A bit's margin is the weight by which its vote was won. A candidate's doubt is the sum of the margins of the votes that it overrules.

## Rules that must always hold
1. I only get a message back if it passed my check, and if my check passes one, that's the one I get.
2. A bit on which all of my readable copies agree is never changed.
3. My check never sees the same candidate twice.
4. No candidate is tried while a less doubtful one is still waiting.
5. My check runs no more often than my budget allows. I'm told "out of budget" if candidates were left, and "exhausted" only if none were.
6. What a copy holds in its unreadable ranges makes no difference.
7. A copy is named as the source of a bit exactly when it read the bit that way.
8. The ranges to reread cover every disputed bit if the budget ran out, and every agreed bit if the candidates did.
9. `merge` doesn't panic on copies that hold up to 1 TiB between them.

## Other rules that a user would notice
- A tied vote goes to the first copy that could read the bit, or to 0 if none could.
- Of two equally doubtful candidates, the one that overrules fewer votes is tried first. After that, the one whose narrowest vote is narrower or earlier in the message goes first, and so on through their votes.
- A copy of weight 0 can't swing a vote that isn't tied, but it still makes a bit disputed by disagreeing.
- A budget of 0 is allowed, and calls the check no times. A budget that just covers every candidate ends as "exhausted".
- Neighboring bytes to reread are joined into one range if they have the same margin and are both disputed or both not. Of ranges with the same margin, disputed ones come first, and then earlier ones.
- An empty unreadable range is allowed. One that's reversed or runs past the end is refused, and isn't trimmed.
- A bit's sources are listed in increasing order.
