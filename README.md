# mergecopies
Rebuilds a message from several damaged copies, such as three bad reads of one disk block or three receptions of one packet. The copies vote on each bit. If the result fails your integrity check, the closest votes are overruled, singly and in combination, until a message passes or the budget runs out. If the damage comes in bursts, it can splice whole runs of bytes from different copies first. If you know how the message begins, you can give that header, and no tries go on guessing it. You get the message and the source of each disputed bit, or else the ranges that are most worth rereading.

Add it to a Stet project with `stet add DIR local/mergecopies`, where DIR is this folder.

```stet
import crc
import local/mergecopies { Reading, Span, merge }

fn main() {
  readings = [
    Reading { bytes: "jello".bytes },
    Reading { bytes: "hallo".bytes, weights: :uniform(2) },
    Reading { bytes: "hal??".bytes, unreadable: [Span { start: 3, end: 5 }] },
  ]

  match merge(readings, message => crc.crc32(0, message) == 0x3610_a686, budget: 1000) {
    :recovered(recovery) => {
      Console.print(recovery.message.utf8_lossy())
      for bit in recovery.disputed { Console.print("bit {bit.position} is from {bit.sources}") }
    }
    :out_of_budget(advice) => Console.print("raise the budget, or reread {advice.rereads}")
    :exhausted(advice) => Console.print("nothing passes, so reread {advice.rereads}")
  }
}
```
```text
hello
bit 6 is from [1, 2]
bit 13 is from [0]
```
demo/main.stet goes on to reread the suggested ranges and merge again.

## What you pass
- **Readings,** one for each copy, all of the same length. `merge` fails with an `InputError` if there are none, or if a size, a range or a number of weights doesn't fit.
  - `weights` is `:uniform(w)`, `:per_byte(list)` or `:per_bit(list)`, from 0 to 65,535, and is 1 by default. Weights add up, so if a copy gets a bit wrong with probability p, give it a weight in proportion to ln((1 - p) / p).
  - `unreadable` lists ranges of bytes, in which the copy has no say.
  - `Reading.partial(bytes, spans)` makes a copy in which only `spans` are readable, for ranges that you've reread. It panics if a span isn't inside `bytes`. If your program says `must only panic explicitly`, first test that `0 <= span.start <= span.end <= bytes.size` for each span, even for those from `rereads`.
- **A check,** which is given each candidate. It may use ports, and if it fails, `merge` stops and passes that failure on, so it can also enforce a deadline.
- **A budget,** which is the most times that the check is called. It's 65,536 by default.
- **A gap,** of 0 or more bytes, if you expect the damage to come in bursts. There's none by default. See [Splicing](#splicing).
- **A header,** if you know the bytes that the message begins with. It's empty by default. See [A known header](#a-known-header).

**Use a CRC or a hash as the check, and keep the budget far below 2^n if it has n bits.** Each wrong candidate then has about one chance in 2^n of passing, and `merge` can't tell when one does. Of searches that would use up the default budget, about one in 65,000 fools a CRC-32, but most fool a CRC-16.

**A sum or an XOR is far weaker than its size suggests,** because candidates differ in just a few bits, and two wrong bits can cancel out. With two copies of 512 bytes and 8 wrong bits in each, a 32-bit sum or XOR of the words gives a wrong message in most merges, and Adler-32 in about one in 50. If that's all your format has, have the check test the contents too.

**If a copy may be intact but outvoted, check it yourself first.** `merge` tries it only after every less doubtful candidate, so it may lie beyond the budget.

**Two bytes that no copy could read use up the default budget, with or without a gap.** Without one, every guess at them comes before any vote with a margin above 0 is overruled, and each such byte multiplies the guesses by 256. Take the copies `01 00 00` with weight 2 and `00 00 00`, both unreadable in their last two bytes. If zeros pass, that takes 65,537 tries. Reread those bytes, or raise the budget if your check is strong enough.

**Keep a budget even if your check has a deadline.** A deadline doesn't limit memory, which grows with the tries, or the work before the first try and after the last. Two copies of just 64 bytes, with uneven weights, took 615 MiB for 4 million tries. See [Cost](#cost).

**Weight 0 doesn't put a bit in doubt.** Only a disputed bit is ever tried both ways. One copy `01`, whose last bit has weight 0, is `:exhausted` after 1 try, even if `00` would pass. To have a byte guessed, mark it unreadable in every copy.

## What you get
A bit is *disputed* if the readable copies disagree on it, or if none could read it. Its *margin* is the weight by which its vote was won. A candidate's *doubt* is the sum of the margins of the votes that it overrules. Bit 0 is the most significant bit of the first byte.

The voted message is tried first, and then the other candidates, least doubtful first. A copy's *own candidate* has that copy's bits wherever it's readable, and the vote's bits elsewhere. Among equally doubtful candidates, those come first, in the order of the copies. With a gap, every splice counts as less doubtful than any other candidate.

| Outcome | What it means | What it holds |
|-|-|-|
| `:recovered` | This is the least doubtful message that passes. | `message`, `tries`, `doubt`, and for each bit in `disputed`, its `position`, `value`, `sources`, `margin` and `is_overruled`. A bit with no sources was guessed, and the first guess is 0, so beware of a check that a block of zeros passes. `stretches` is empty unless you give a gap. |
| `:out_of_budget` | Candidates were left untried. | `tries`, and `rereads` for the disputed bytes and any others with as narrow a margin. |
| `:exhausted` | Every candidate failed, so the copies agree on a wrong bit, or else the check or the header is wrong. | `tries`, and `rereads` for the bytes with agreed bits, which is often the whole message. |

A *hole* is a byte that's unreadable in every copy. When the budget runs out, `rereads` begins with the holes, in order of position and marked by `is_hole`. The other ranges have the narrowest margin first, so take as many as you can afford.

## Splicing
A scratch or a fade ruins a run of bytes, which has too many bits to overrule one by one. Give `merge` a `gap`, and it first tries taking each such run whole from one copy. This is demo/splice.stet:

```stet
import crc
import local/mergecopies { Reading, merge }

const checksum = crc.crc32(0, "Meet me at the old mill at noon.")

fn main() {
  readings = [
    Reading { bytes: "Meet ##### the old mill at noon.".bytes },
    Reading { bytes: "Meet me at the old mill %%%%%%%.".bytes },
  ]

  match merge(readings, message => crc.crc32(0, message) == checksum, gap: 2) {
    :recovered(recovery) => {
      Console.print("try {recovery.tries}: {recovery.message.utf8_lossy()}")
      for stretch in recovery.stretches {
        Console.print("bytes {stretch.span.start}..{stretch.span.end} are from {stretch.sources}")
      }
    }
    :out_of_budget(advice) | :exhausted(advice) => Console.print("reread {advice.rereads}")
  }
}
```
```text
try 3: Meet me at the old mill at noon.
bytes 5..10 are from [1]
bytes 24..31 are from [0]
```

- A byte is *contested* if one of its bits was read both ways by copies whose weight for that bit is above 0.
- *Stretches* are first formed from the contested bytes alone. Each begins and ends with one. Two are in the same stretch if at most `gap` bytes lie between them, and none is a hole.
- The bytes with a disputed bit that this leaves out then form stretches of their own in the same way, except that none reaches across one of the first. So stretches may touch. A hole is in no stretch.
- A stretch's *versions* are what the voted message and each copy's own candidate hold there.
- A *change* puts a version other than the vote's into a stretch, or guesses 1 for one bit of a hole.
- A *splice* is the voted message with any set of changes, at most one for each stretch.

The splices are tried first, smallest sum of margins first. Among equals, the voted message leads, then the own candidates, and then those with fewer changes. Once every splice is refused, the other candidates follow in their usual order. One budget covers all of this, and the reported `doubt` is still the sum of margins.

A recovery's `stretches` lists every stretch in order of position, even if the message isn't a splice. Each has its `span`, `is_overruled` if the message differs from the voted one there, and its `sources`. Those are the copies that could read the whole stretch and read it as the message has it, and there may be none.

**To choose a gap,** make it as long as the runs of bytes that may survive inside one burst, and shorter than the distance between two bursts, even in different copies. A byte of noise is right by chance once in 256, so 1 or 2 suits a scratch. A fade that only flips some bits needs more, and so does a dropout to zeros in data that has runs of zeros. If in doubt, go smaller. Too small a gap cuts a burst into several stretches, and each at least doubles the number of splices, but the right one is still among them. Too large a gap joins bursts from different copies into one stretch, which may then have no right version. With two copies and no holes, the default budget covers every splice of 16 stretches.

**Splicing has limits.**
- A stretch in which every version is wrong can't be mended by a splice, as when the bursts of two copies overlap or touch. That's left to the other candidates, which seldom reach a whole burst within the budget, so reread it.
- A gap can make scattered damage harder to mend. If one stretch needs bits from different copies, and the vote has it wrong, then every splice is tried in vain first, and they may use up the budget. Each byte of a hole multiplies their number by 256. If you can't tell which kind of damage you have, merge once with a gap and once without.
- A useless copy, such as a failed read that came back as zeros, joins stretches if it has any weight above 0, and no smaller gap can part them. **Leave such a copy out, or give it weight 0** and list it last, so that it wins no ties. If the other copies leave no hole and all their weights are above 0, their stretches and splices are then kept.
- Leaving it out is the safer of the two. At weight 0 it still adds versions and stretches, and so more splices. If the right splice has some doubt, as when your copies' weights differ, the new ones with less may use up the budget first. And where no other copy could read a byte, its bits count as agreed, so they aren't guessed, and a header that differs there is refused.

## A known header
If you know how the message begins, such as with a sync word, a magic number or an address, give those bytes as the `header`. This is demo/header.stet:

```stet
import crc
import local/mergecopies { Reading, Span, merge }

const checksum = crc.crc32(0, "SYNC:hello")

fn main() {
  readings = [
    Reading { bytes: "????:jello".bytes, unreadable: [Span { start: 0, end: 4 }] },
    Reading { bytes: "???C:hallo".bytes, unreadable: [Span { start: 0, end: 3 }] },
  ]

  match merge(readings, message => crc.crc32(0, message) == checksum, header: "SYNC") {
    :recovered(recovery) => {
      Console.print("try {recovery.tries}: {recovery.message.utf8_lossy()}")
      for bit in recovery.disputed { Console.print("bit {bit.position} is from {bit.sources}") }
    }
    :out_of_budget(advice) | :exhausted(advice) => Console.print("reread {advice.rereads}")
  }
}
```
```text
try 3: SYNC:hello
bit 46 is from [1]
bit 53 is from [0]
```

- The header's bits aren't put to the vote. They take your values whatever the weights, and even where no copy could read them. Every candidate begins with the header, including each copy's own, so a copy that begins otherwise is never tried as it stands.
- Those bits add no doubt, and aren't disputed. The header's bytes aren't holes or contested, and are in no stretch and no range to reread.
- The rest is merged just as if the copies began after the header. Positions still count from the start of the whole message, your check sees all of it, and a recovery holds all of it.

If the copies fit together, `merge` may still refuse the header, before it calls your check:

| `InputError` | Why |
|-|-|
| `:header_too_long(header_size, message_size)` | The header is longer than the copies. It may be just as long. |
| `:header_changes_agreed_bit(at)` | All the copies that could read byte `at` agree on one of its bits, and the header has the other value. `merge` never changes an agreed bit, even if only one copy read it. |

**If the start of every copy may be damaged, mark the header's bytes unreadable in each.** Even copies of pure noise agree on some bits by chance, so the header would often be refused. Adding `Span { start: 0, end: header.size }` to each copy's `unreadable` prevents that, and changes nothing past the header. But a wrong header then isn't refused either.

## Cost
On one core, three lightly damaged copies of 64 MiB are merged in under a second, and a try takes about 0.5 µs with a CRC-32 of 512 bytes. If the first try fails, finding the copies' own candidates takes a few nanoseconds for each copy and disputed bit, once. test/large.stet has the timed cases.

With a gap, time and memory grow with the copies and the tries made, and not with the number of splices that exist. Trying a splice costs about as much as any other try, plus copying the stretches that it changes.

A header costs one pass over its own bytes. It needs no more memory, and adds nothing to a try.

Memory can be many times the size of the copies, so merge a large file a block at a time if it's badly damaged or has uneven weights.

| For each | `merge` needs about |
|-|-|
| byte of the message | 3 bytes, and 1 more for each copy |
| try | 100 bytes, or 200 with uneven weights |
| disputed bit | 25 bytes. In a recovery it's 80, and 8 to 16 more for each source, so over 1,000 with 100 copies. |
| bit that a copy read and the vote went against | 8 bytes for each such copy, once the first try has failed, and up to 16 more once that copy's own candidate is tried |
| range to reread | 60 bytes. With weights for each byte or bit, every byte may be a range of its own. |

With a gap, once the first try has failed, it also needs about:

| For each | It adds |
|-|-|
| byte of the message | 1 byte, and 1 or 2 more for each copy |
| change, including each bit of a hole | 120 to 200 bytes |
| disputed bit | 16 to 32 bytes, while the changes are ranked |
| bit that a copy read and the vote went against | 8 to 16 bytes for each such copy, once every splice has been refused |

## What's proved
These hold for any readings, budget, gap and header, and any check whose answer depends only on the message. The claims are at the top of `merge` and in proved.stet. They don't show that a recovered message is the original, since a wrong one may pass your check.

With a header, the candidates are the ones that begin with it, and votes, disputed bits, holes and stretches are those past it. With a gap, every splice counts as less doubtful than any other candidate.

**Failures**
- `merge` refuses just three things, in this order: readings that are missing or don't fit together, a header that's longer than they are, and a header that would change an agreed bit. It refuses them before it calls the check, even if a message with that header would pass.
- The error says truly what's wrong, and names the first reading at fault, both sizes, or the first such byte of the header.
- Otherwise `merge` fails only if the check fails with an error, and it passes that same error on.
- `merge` comes to an end, and doesn't panic if the copies hold at most 1 TiB between them. Your check may still panic or hang, and memory may run out.

**What your check sees**
- Every candidate begins with the header, and none changes a bit on which all the readable copies agree.
- No candidate is checked twice, or before a less doubtful one.
- The voted message is the first try. After that, the copies' own candidates go first among equals, in the order of the copies.
- The check is called no more often than the budget allows, and never again once it has passed a message or failed with an error.

**The outcome, unless `merge` fails**
- A message is returned only if it passed the check, and it's the least doubtful candidate that does. A candidate that passes is returned even on the last try.
- `:out_of_budget` means that the whole budget was used, no try passed and a candidate was left.
- `:exhausted` means that the check refused every message that begins with the header and keeps the agreed bits.
- With just two fully readable copies of equal weight, a budget of 2 recovers a message if either copy begins with the header and passes.
- With a gap, a budget of the number of splices recovers a message if any splice passes.

**A recovery**
- It lists every disputed bit and no others, in order. A bit's sources are exactly the copies that read it as the message has it.
- It lists every stretch and nothing else, in order. A stretch's sources are exactly the copies that could read all of it, and read it as the message has it.
- With a gap, every byte that has a disputed bit and isn't a hole is in exactly one of those stretches.
- `tries`, `doubt`, each `margin` and each `is_overruled` are true. A tied vote goes to the first copy that read the bit.

**The ranges to reread**
- When the budget runs out, they have just the bytes past the header that have a disputed bit, or a bit whose margin is no wider than some disputed bit's.
- When the candidates run out, they have just the bytes past the header that have an agreed bit.
- Their margins are true, and `is_hole` marks just the holes. Any holes come first, and then the narrowest margins.

**Copies of weight 0**
- If some copies leave no hole and all their weights are above 0, then listing copies of weight 0 after them keeps every stretch's range, and every splice is still a splice. It may take a larger budget to reach it.
- Adding them can only get a header refused if it has a byte that none of the others could read.

**Unreadable ranges**
- The bytes and weights in an unreadable range make no difference to any part of the outcome.
- `Reading.partial` takes any spans that are inside its bytes. It keeps its bytes and weights, and is readable in just those spans.

**Checked at run time:** that sums of weights don't overflow, which is the one call of `panic` that `stet add` reports, and that the spans given to `Reading.partial` are inside its bytes. Every other index and sum is proved to be in range. Your own `stet add` and `stet release` prove those again, which can take each a minute or two the first time. `stet add` also reports three loops that may not terminate, but the claims prove that they end.

**Only tested:**
- the order of equally doubtful candidates that are no copy's own, against a slow model in tests/model.tests
- that a merge with a header has just the tries and outcome of one whose copies begin after it
- the default budget, the default weights and the words of an error
- checks that keep state or use ports, such as one that counts its calls, waits or enforces a deadline

The times under Cost are printed by a script, and nothing holds the package to them or to the sizes there.
