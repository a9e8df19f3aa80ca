# mergecopies
This package rebuilds a message from several damaged copies, such as three bad reads of one disk block or three receptions of one packet. You give it the copies and a *check*, such as a CRC, that recognizes the right message. You get back a message that passes, or else the ranges of bytes that are most worth rereading.

The copies vote on each bit, and you can give more *weight* to those that you trust more. A bit is *agreed* if all the copies that read it have the same value, and is *disputed* if they disagree or none could read it. Its *margin* is the weight by which its vote was won.

A *candidate* is any message that keeps the agreed bits, and its *doubt* is the sum of the margins of the votes that it overrules. `merge` tries the voted message first. It then tries the other candidates, least doubtful first, until one passes or your *budget* of tries runs out.

## Merging some copies
Add the package to a Stet project with `stet add DIR local/mergecopies`, where DIR is this folder. Save this program as src/main.stet, and run it with `stet run`. To try it in this folder instead, use `stet run demo/hello.stet`.

```stet
import crc
import local/mergecopies { Reading, Span, merge }

fn main() {
  readings = [
    Reading { bytes: "jello".bytes },
    Reading { bytes: "hallo".bytes, weights: :uniform(2) },
    Reading { bytes: "hal??".bytes, unreadable: [Span { start: 3, end: 5 }] },
  ]

  match merge(readings, message => crc.crc32(0, message) == 0x3610_a686, budget: 1000) {
    :recovered(recovery) => {
      Console.print(recovery.message.utf8_lossy())
      for bit in recovery.disputed { Console.print("bit {bit.position} is from {bit.sources}") }
    }
    :out_of_budget(advice) => Console.print("raise the budget, or reread {advice.rereads}")
    :exhausted(advice) => Console.print("nothing passes, so reread {advice.rereads}")
  }
}
```
```text
hello
bit 6 is from [1, 2]
bit 13 is from [0]
```

The vote gives "hallo", and the third try passes. Copies are numbered from 0, and bit 0 is the most significant bit of the first byte. demo/main.stet goes on to reread the suggested ranges and merge again.

There are two more options. If the damage comes in bursts, give a [gap](#splicing). Nearby disagreements then form *stretches*, and a candidate that takes each stretch whole from the vote or from one copy is a *splice*. Every splice counts as less doubtful than any other candidate. If you know how the message begins, give those bytes as a [header](#a-known-header), and only the rest is merged.

Read the [warnings](#warnings) before you rely on a result.

## What's proved, and what's only tested
These rules are proved for any copies, budget, gap and header, and for any check whose answer depends only on the message. **They don't show that a recovered message is the original,** since a wrong one may pass your check.

- **Failures.** `merge` refuses only copies that are missing or don't fit together, and a header that's too long or would change an agreed bit. It names the first fault, and doesn't call your check. Otherwise it fails only to pass on your check's own error. It comes to an end, and doesn't panic if the copies hold at most 1 TiB between them, though your check may still panic or hang, and memory may run out.
- **What your check sees.** Every try begins with the header and keeps the agreed bits. The voted message is first, and no candidate is tried twice, or before a less doubtful one. The check is called no more often than the budget allows, and never again once it has passed a message or failed with an error.
- **The outcome.** A message is returned just if it passed the check, and it's the least doubtful candidate that does. You're told that the budget ran out only if it did and a candidate was left, and that the candidates ran out only if the check refused them all.
- **Budgets that are enough.** Unless `merge` fails, a budget of 2 recovers a message from just two fully readable copies of equal weight, if either begins with the header and passes. With a gap, a budget of the number of splices recovers one from any copies, if any splice passes.
- **A recovery.** Past the header, it lists just the disputed bits and the stretches. It names exactly the copies that read each one as the message has it, and its counts, margins and doubt are true. With a gap, every byte there on which copies disagree is in exactly one stretch.
- **The ranges to reread.** Past the header, they cover every agreed bit if the candidates ran out. If the budget did, they cover every disputed bit, and begin with the bytes that no copy could read. The rest are in order of margin.
- **Unreadable ranges.** The bytes and weights that a copy has there make no difference to the outcome. `Reading.partial` makes a copy that's readable in just the ranges that you give.
- **Copies of weight 0.** If some copies can read every byte between them and all their weights are above 0, then listing copies of weight 0 after them keeps every stretch and splice. It may take a larger budget to reach the right one.

The claims are at the top of `merge` in mergecopies.stet, and in proved.stet. Two things are checked at run time: that sums of weights don't overflow, and that the ranges given to `Reading.partial` are inside its bytes. Every other index and sum is proved to be in range.

These are only tested:
- The full order of equally doubtful candidates is compared with the slow model in tests/model.tests.
- A merge with a header is compared with one whose copies begin after it.
- Plain tests cover the default budget, the default weights and the words of an error. They also cover checks that keep state or use ports, such as one that counts its calls, waits or enforces a deadline.

Nothing holds the package to the times and sizes under [Cost](#cost).

## What you pass
- **The readings** are your copies, and are all of the same length. `merge` fails with an `InputError` if there are none, or if a size, a range or a number of weights doesn't fit. The error names the first reading at fault.
  - `weights` is `:uniform(w)`, `:per_byte(list)` or `:per_bit(list)`, from 0 to 65,535, and is 1 by default. Weights add up, so if a copy gets a bit wrong with probability p, give it a weight in proportion to ln((1 - p) / p). A tied vote goes to the first copy that read the bit. Even a copy of weight 0 can win a tie, or make a bit disputed.
  - `unreadable` lists ranges of bytes, in which the copy has no say. A byte that's unreadable in every copy is a *hole*, and its bits are guessed, beginning with 0.
  - `Reading.partial(bytes, spans)` makes a copy in which only `spans` are readable, for ranges that you've reread. It panics if a span isn't inside `bytes`. If your program says `must only panic explicitly`, first test that `0 <= span.start <= span.end <= bytes.size` for each span, even for those that `merge` suggested.
- **The check** is given each candidate. It may use ports, and if it fails, `merge` stops and passes that failure on, so it can also enforce a deadline.
- **The `budget`** is 65,536 tries by default, and there's no `gap` or `header` unless you give one.

## What you get
| Outcome | What it means | What it holds |
|-|-|-|
| `:recovered` | This is the least doubtful message that passes. | `message`, `tries`, `doubt`, the `disputed` bits in order, and with a gap, the `stretches` |
| `:out_of_budget` | Candidates were left untried. | `tries`, and `rereads` for the bytes with a bit whose margin is no wider than some disputed bit's |
| `:exhausted` | Every candidate failed, so the copies agree on a wrong bit, or else the check or the header is wrong. | `tries`, and `rereads` for the bytes with agreed bits, which is often the whole message |

Each disputed bit has its `position`, `value` and `margin`, and says whether its vote `is_overruled`. Its `sources` are the copies that read it as the message has it. A bit with no sources was guessed.

When the budget runs out, `rereads` begins with the holes, in order of position and marked by `is_hole`. The other ranges have the narrowest margin first, so take as many as you can afford.

A copy's *own candidate* has that copy's bits wherever it's readable, and the vote's bits elsewhere. After the voted message, those go first among equally doubtful candidates, in the order of the copies.

## Warnings
**Use a CRC or a hash as the check, and keep the budget far below 2^n if it has n bits.** Each wrong candidate then has about one chance in 2^n of passing, and `merge` can't tell when one does. Of searches that would use up the default budget, about one in 65,000 fools a CRC-32, but most fool a CRC-16.

**A sum or an XOR is far weaker than its size suggests,** because candidates differ in just a few bits, and two wrong bits can cancel out. With two copies of 512 bytes and 8 wrong bits in each, a 32-bit sum or XOR of the words gives a wrong message in most merges, and Adler-32 in about one in 50. If that's all your format has, have the check test the contents too.

**If a copy may be intact but outvoted, check it yourself first.** `merge` tries it only after every less doubtful candidate, so it may lie beyond the budget. A gap can reach it, since a copy's own candidate is always a splice. If `00 00 00` with weight 2 outvotes an intact `ff ff ff`, the default budget runs out, but with a gap of 0 it takes 2 tries.

**Beware of a check that a block of zeros passes.** A block that no copy could read is then recovered as zeros, and only the empty `sources` show that it was guessed.

**Two bytes that no copy could read use up the default budget, with or without a gap.** Without one, every guess at them comes before any vote with a margin above 0 is overruled, and each such byte multiplies the guesses by 256. Take the copies `01 00 00` with weight 2 and `00 00 00`, both unreadable in their last two bytes. If zeros pass, that takes 65,537 tries. Reread those bytes, or raise the budget if your check is strong enough.

**Keep a budget even if your check has a deadline.** A deadline doesn't limit memory, which grows with the tries, or the work before the first try and after the last. Two copies of just 64 bytes, with uneven weights, took 615 MiB for 4 million tries. See [Cost](#cost).

**Weight 0 doesn't put a bit in doubt.** Only a disputed bit is ever tried both ways. One copy `01`, whose last bit has weight 0, is `:exhausted` after 1 try, even if `00` would pass. To have a byte guessed, mark it unreadable in every copy.

## Splicing
A scratch or a fade ruins a run of bytes, which has too many bits to overrule one by one. Give `merge` a `gap` of 0 or more bytes, and it first tries taking each such run whole from one copy. demo/splice.stet mends these two copies in 3 tries, with `merge(readings, check, gap: 2)`:

```text
Meet ##### the old mill at noon.
Meet me at the old mill %%%%%%%.
```

A byte is *contested* if one of its bits was read both ways by copies whose weight for that bit is above 0. Stretches are first formed from those bytes alone, and each begins and ends with one. Two are in the same stretch if at most `gap` bytes lie between them, and none is a hole. The bytes with a disputed bit that this leaves out then form stretches in the same way, except that none reaches across one of the first. So stretches may touch. A hole is in no stretch.

A stretch's *versions* are what the voted message and each copy's own candidate hold there. A *change* puts a version other than the vote's into a stretch, or guesses 1 for one bit of a hole. A splice is the voted message with any set of changes, at most one for each stretch.

The splices are tried in order of their sums of margins. Among equals, the voted message leads, then the own candidates, and then those with fewer changes. Once every splice is refused, the other candidates follow in their usual order. One budget covers all of this, and the reported `doubt` is still the sum of margins.

A recovery's `stretches` lists every stretch in order of position, even if the message isn't a splice. Each has its `span`, `is_overruled` if the message differs from the voted one there, and its `sources`. Those are the copies that could read the whole stretch and read it as the message has it, and there may be none.

**To choose a gap,** make it as long as the runs of bytes that may survive inside one burst, and shorter than the distance between two bursts, even in different copies. A byte of noise is right by chance once in 256, so 1 or 2 suits a scratch. A fade that only flips some bits needs more, and so does a dropout to zeros in data that has runs of zeros. If in doubt, go smaller. Too small a gap cuts a burst into several stretches, and each at least doubles the number of splices, but the right one is still among them. Too large a gap joins bursts from different copies into one stretch, which may then have no right version. With two copies and no holes, the default budget covers every splice of 16 stretches.

**Splicing has limits.**
- A stretch in which every version is wrong can't be mended by a splice, as when the bursts of two copies overlap or touch. That's left to the other candidates, which seldom reach a whole burst within the budget, so reread it.
- A gap can make scattered damage harder to mend. If one stretch needs bits from different copies, and the vote has it wrong, then every splice is tried in vain first, and they may use up the budget. Each byte of a hole multiplies their number by 256. If you can't tell which kind of damage you have, merge once with a gap and once without.
- A useless copy, such as a failed read that came back as zeros, joins stretches if it has any weight above 0, and no smaller gap can part them. **Leave such a copy out, or give it weight 0** and list it last, so that it wins no ties. If the other copies leave no hole and all their weights are above 0, their stretches and splices are then kept.
- Leaving it out is the safer of the two. At weight 0 it still adds versions and stretches, and so more splices. If the right splice has some doubt, as when your copies' weights differ, the new ones with less may use up the budget first. And where no other copy could read a byte, its bits count as agreed, so they aren't guessed, and a header that differs there is refused.

## A known header
If you know how the message begins, such as with a sync word, a magic number or an address, give those bytes as the `header`. demo/header.stet mends two copies that both lost their start, with `merge(readings, check, header: "SYNC")`.

The header's bits take your values whatever the weights, even where no copy could read them. They add no doubt, aren't disputed, and are in no hole, stretch or range to reread. Every candidate begins with the header, so a copy that begins otherwise is never tried as it stands. The rest is merged as if the copies began after it, but positions count from the start of the whole message, and your check sees all of it.

If the copies fit together, `merge` may still refuse the header, before it calls your check:

| `InputError` | Why |
|-|-|
| `:header_too_long(header_size, message_size)` | The header is longer than the copies. It may be just as long. |
| `:header_changes_agreed_bit(at)` | All the copies that could read byte `at` agree on one of its bits, and the header has the other value. `merge` never changes an agreed bit, even if only one copy read it. |

**If the start of every copy may be damaged, mark the header's bytes unreadable in each.** Even copies of pure noise agree on some bits by chance, so the header would often be refused. Adding `Span { start: 0, end: header.size }` to each copy's `unreadable` prevents that, and changes nothing past the header. But a wrong header then isn't refused either.

## Cost
On one core, three lightly damaged copies of 64 MiB are merged in under a second if the voted message passes, and in about 3 seconds if the budget runs out, not counting the time that your check takes. A try takes about 0.5 µs with a CRC-32 of 512 bytes. If the first try fails, finding the copies' own candidates takes a few nanoseconds for each copy and disputed bit, once. test/large.stet prints the times of such cases.

With a gap, time and memory grow with the copies and the tries made, and not with the number of splices that exist. Trying a splice costs about as much as any other try, plus copying the stretches that it changes.

A header costs one pass over its own bytes. It needs no more memory, and adds nothing to a try.

Memory can be many times the size of the copies, so merge a large file a block at a time if it's badly damaged or has uneven weights.

| For each | `merge` needs about |
|-|-|
| byte of the message | 3 bytes, and 1 more for each copy |
| try | 100 bytes, or 200 with uneven weights |
| disputed bit | 25 bytes. In a recovery it's 80, and 8 to 16 more for each source, so over 1,000 with 100 copies. |
| bit that a copy read and the vote went against | 8 bytes for each such copy, once the first try has failed, and up to 16 more once that copy's own candidate is tried |
| range to reread | 60 bytes. With weights for each byte or bit, every byte may be a range of its own. |

With a gap, once the first try has failed, it also needs about:

| For each | It adds |
|-|-|
| byte of the message | 1 byte, and 1 or 2 more for each copy |
| change, including each bit of a hole | 120 to 200 bytes |
| disputed bit | 16 to 32 bytes, while the changes are ranked |
| bit that a copy read and the vote went against | 8 to 16 bytes for each such copy, once every splice has been refused |

Your own `stet add` and `stet release` prove the package's indexes and sums again, which can take each a minute or two the first time. `stet add` reports one call of `panic`, which is the check on sums of weights. It also reports three loops that may not terminate, but the claims prove that they end.

## Working on the package
Begin with `merge` in mergecopies.stet. The top of search.stet says how the search's files fit together, and terms.stet defines the words that the claims use. NOTES.md has the rules that must always hold.
