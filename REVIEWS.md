# Reviews

## 2027-01-08, at 8e15fb2
**No bug found.**

### What I tried
- **A model of my own,** written from README.md and NOTES.md, against a program that had added the package. They agreed on every try, error and field of the outcome in 20,000 merges. Those had 0 to 130 bytes, 1 to 12 copies, up to 12 disputed bits, all three kinds of weights (0 and 65,535 too), many ties, holes, partial copies, budgets and gaps from 0 to 2^56, headers from empty to too long, and checks that fail midway.
- **Rereading as advised,** from a known block of 512 bytes with scattered errors, an error in every copy, or a hole. With correct rereads, all 1,200 blocks came back. That took up to 3 rounds when every range was reread, and up to 239 at two ranges a round.
- **Large inputs,** changing the gap or the header: 3 copies of 64 MiB, 3 of 4 MiB of noise, a hole of 2 MiB, 100,000 copies, and 2^22 tries with even and uneven weights. None panicked, and the slowest took 12 s.
- **As an importer,** the README's three examples, a check that calls `merge` itself, and a release.

Two figures in README.md were too low. With uneven weights, a try takes about 200 bytes and not "up to 100" (1,621 MiB for 2^23 tries). `stet add` took 86 s on four cores, and not "some seconds".

### For the owner to decide
Each of these follows the rules in README.md and NOTES.md, but could hurt a user. Bytes are in hex, and weights and the budget are the defaults unless given.

1. **Should a correct header ever be refused?** With the copies `00 00` and `00 ff`, the header `7e` and a check that passes `7e ff`, `merge` fails with `:header_changes_agreed_bit(0)`. It does so even if only a copy of weight 0 read that byte. The ticket says that the header's bits "take the values that I give", and SPEC.md says that agreed bits never change. This is the open question in NOTES.md, and it isn't a rare case. I merged 1,000 packets whose three copies had each lost their first 3 to 6 bytes, with the true header of 6 bytes:

   | The lost bytes were | Recovered | Refused |
   |-|-|-|
   | marked unreadable | 1,000 | 0 |
   | noise | 30 | 970 |
   | zeros | 0 | 1,000 |

2. **A wrong header goes unnoticed where no copy could read it,** as when its bytes are marked unreadable to avoid that refusal. Take two intact copies `7e 01 02`, unreadable in 0..1, and the header `7f`. The outcome is "exhausted", with the advice to reread 1..3, which can never help. If the check covers only the last two bytes, `7f 01 02` is recovered. The ticket asks for this, but the README blamed "exhausted" only on the copies or the check.
3. **The default budget is too large for a 16-bit check.** With two copies of 64 bytes and 12 flipped bits in each, a CRC-16 gave a wrong message in 105 of 200 merges, and a CRC-32 in none. A byte sum turns the texts "hdllO" and "iello" into "idllo", and not "hello".
4. **A block that nobody read can be "recovered".** One copy of 8 bytes, all unreadable, comes back as zeros on try 1 if the check is that its CRC-16 (XMODEM) leaves 0. Only the empty `sources` show that it was guessed.
5. **An intact copy may never be tried.** With `00 00 00` at weight 2 and `ff ff ff`, which passes, the budget runs out. With a gap of 0, it's recovered on try 2.
6. **With a gap, a hole of two bytes spends the whole budget on splices.** The copies are `01 00 00` and `02 00 00`, both unreadable in 1..3, and `03 00 00` passes. That takes 3 tries without a gap, and runs out of budget with a gap of 0.
7. **Bursts that touch aren't mended.** With `ff ff 00 00` and `00 00 ff ff`, a gap of 0 and a check that passes zeros, the budget runs out, though each half is intact in one copy.
8. **`Reading.partial` panics at a span past the end,** such as 0..2 of one byte, where `merge` returns an error for the same span in `unreadable`.

## 2027-01-08, at fcb0fd0
**No bug found.** This review looked where the one above didn't.

### What I tried
- **The order of tries with many disputed bits,** against a new model written from README.md and NOTES.md. It agreed with an importing program on all 1.6 million tries, and every field of the outcome, in 4,000 merges. Those had up to 60 copies and 232 disputed bits, overlapping bursts, many ties, holes and headers. Half went on past their last splice.
- **Rereads that are as damaged as the copies,** from a known block of 128 bytes with 20 flipped bits in each read, and 0 to 2 bytes that can never be read. Following the advice, all 300 runs got the block back. That took up to 7 rounds when every range was reread, and up to 144 at two ranges a round.
- **Other large inputs,** each with no gap, a gap of 0 and the largest gap: 20,000 nearly equal copies of 4 KiB, 16 copies of 1 MiB with a weight for each bit, 500 partial rereads, a reread of 2^19 spans, and 2^20 tries among 30,000 copies. None panicked, and the slowest of these took 2 s.
- **An importer that says `must only panic explicitly`,** whose check keeps state, reads the clock and fails, and which rereads as the README says. It ran correctly and was released.
- **JavaScript and Wasm.** The package's tests pass as both, apart from three that can't be run as Wasm here.

### For the owner to decide
These also follow the rules, but could hurt a user. Bytes and defaults are as above.

9. **With a gap, one useless copy can lose a message that the others would recover, even at weight 0.** The copies `ff ff ff 00 00 00 00` and `00 00 00 00 ff ff ff`, with a gap of 0 and a check that passes zeros, are recovered on try 3. Add a copy that's all `ff`, of weight 1 or 0, and the budget runs out, since it joins the two stretches. No smaller gap can help, and the README doesn't suggest leaving a copy out. I merged 200 blocks of 512 bytes, with a burst of 16 bytes in each of two copies, and a gap of 2:

   | The third copy was | Recovered |
   |-|-|
   | left out | 200 |
   | all zeros | 0 |
   | all zeros, at weight 0 | 0 |
   | the block, shifted by one byte | 0 |

10. **A hole of two bytes spends the default budget without a gap too.** The copies are `01 00 00` at weight 2 and `00 00 00`, both unreadable in 1..3, and zeros pass. All 65,536 tries go on guessing the hole, and the one vote of margin 1 is never overruled. The README gives a hole's cost only under Splicing.
11. **A bit of weight 0 is never tried the other way unless some copy disagrees.** One copy `01`, whose last bit has weight 0 and whose others have 9, is "exhausted" after 1 try if `00` passes. SPEC.md asks for this, but by the README's formula, a weight of 0 means a coin toss.
12. **A deadline in the check limits neither memory nor all of the time.** With the largest budget and a deadline of 20 s, two copies of 64 bytes, with 40 flipped bits each and uneven weights, took 3,319 MiB. With 5,000 copies of 4 KiB and 20 flipped bits in each, `merge` ran for 1.3 s before the first check, and 3.4 s after the one that passed.
