# Notes

## Open questions about the spec

None.

## Rules that must always hold

1. A bulletin is sealed only when every byte has been heard and its checksum matches. It then stays as it was
   sealed, whatever is heard later.
2. A bulletin is sealed once the copy of one of the 16 relays most recently heard for it is complete and
   matches its checksum, whatever the other relays sent, or once every block's matching bytes are right.
3. No sum stops a seal. Whatever sums are heard, a bulletin whose requests are answered correctly ends up sealed.
4. The number of combinations that are tried is bounded, however many pieces disagree. Judging a block
   adds at most 256.
5. A repeat request covers every missing or disputed byte, and every byte of a bad block, in no more ranges
   than are allowed. No byte of a good block counts as disputed. It bridges received bytes only when it must,
   and then the smallest stretches first. The exception is a bulletin that fails its checksum with no byte
   missing, every dispute confirmed and every byte of every bad block heard three times. That's requested
   whole, unless its sums are requested.
6. Until a bulletin is sealed, no piece that was reported as logged is lost, and nor is a block's latest sum,
   whether to a crash, a power cut, a piece that disagrees, a dismissal or a cleaning. Cleaning also changes
   no recent relay's copy, no block's verdict and no request.
7. Trouble with one bulletin's sealed file never costs a piece, a sum, or another bulletin's seal.
8. Once `dismissed` is printed, that bulletin isn't listed, requested or read until it's heard again, even
   after a crash or a cleaning, and whether or not it's sealed. Dismissing it changes no sealed file, and no
   other bulletin's request or seal.
9. No command destroys what it couldn't read or hasn't read. No unreadable byte leaves the log until it's safe
   in another file, even through a crash, and no logged piece is destroyed because the store was moved or its
   log was replaced during a command. README.md's limits give the instants that can't be covered.
10. The bytes inside a piece are never taken for anything else, whatever happens to the log. A log from
    before masks need only meet this once it's been cleaned.

## Other rules that a user would notice

Receiving:

- A name has 1 to 200 letters, digits, `.`, `_` or `-`, and begins with a letter or a digit, since it
  becomes part of a file's name. A bulletin and a piece have at least one byte.
- `receive` reports a bad line and logs the rest. It ignores blank lines, and only it creates a store.
- `logged N sums` counts a block each time that a line gives it, and has commas from 1,000, as the count
  of pieces does.

Votes and requests:

- Each hearing of a piece is a vote, even from the same relay. Between equal votes, the later wins.
- A byte stays disputed until its bulletin is sealed, however far one reading is outvoted, except while
  its block is good.
- If different bytes match one block's sum, the latest come first, then the copy of the relay that was
  heard most recently, and then the lowest choice of values.
- Of two received stretches of one size, a request bridges the later first.
- A bulletin with no holes that isn't sealed is listed as `unverified`. If a crash came between logging
  and sealing, the next `receive` or `clean` seals it.

Cleaning:

- `receive` cleans the log by itself when it's at least 1 MiB and cleaning would halve it. It and
  `dismiss` also do so, without saying, before they add to what a failed or killed run left there.
- Pieces and sums of a sealed bulletin are still logged, and are dropped at the next cleaning. So is a line of
  sums once later lines have replaced all of it.
- To free a sealed bulletin's space, run `clean` and then delete its file.

A command that fails:

- A `receive` that fails may have logged some of its pieces and sums, and is safe to run again. A `dismiss`
  that fails may have dismissed its bulletin, though a power cut could then bring it back.
- A command that fails, even because it found its log changed, may already have sealed bulletins or saved
  unreadable bytes. It may leave those bytes in the log, to be saved again.
- If a disk fails just as a sealed file gets its name, that's reported as a failure to save, and the
  pieces are kept. The file may be whole all the same, and the next command then finds it sealed.

Damage:

- Torn or damaged bytes in the log are reported on standard error, with no change to the exit code. Their sums
  count as never heard, and their dismissals as never made.
- A `receive` that cuts off an unreadable end and then cleans makes two files, with the end in the first.
- A sealed file that no longer verifies is reported, and never printed. Its bulletin counts as unsealed,
  so it's requested and sealed again. A command that names another bulletin says nothing of it, and nor does
  any once its bulletin is dismissed.
- `receive` and `clean` only look at the sealed files of bulletins that have pieces, sums or a dismissal
  in the log, so they don't notice trouble with any other.
