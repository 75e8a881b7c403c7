# Reviews

## 2027-01-07, of commit 2af2ced

One bug was found. The commands below call the built program `bulletins`.

### Bug: logged pieces are lost, silently, if the store or its log is replaced during a command

Both cases start from a log of 18 MB, which only makes the moment easy to hit. It lasts about 0.1 s there.

    seq 2000000 > big
    bulletins cut big big | sed 1d | bulletins receive

**The store is moved aside, to start a new one, while `clean` runs.** This failed 6 times in 6.

    bulletins clean & sleep 0.02
    mv store store.old
    echo 'W1AW wx.txt@11-0d4a1185 0 68656c6c6f' | bulletins receive
    wait
    bulletins show wx.txt

- **Right answer:** wx.txt is partial, with 6 missing. Its piece was reported as logged after the move, and
  rule 2 of NOTES.md says that cleaning never loses such a piece. `clean` could fail, or clean the store
  that it read.
- **What it did:** `receive` printed `logged 1 piece`. `clean` printed `cleaned the log from 60 to 18436083
  bytes`, and exited with 0. The new store then had only the old store's bulletin. `show` said `no bulletin
  is called wx.txt` for both stores, and there was no warning and no unreadable-N file.

**The log is replaced by a longer one, as from a backup, while `receive` runs.** This failed 3 times in 3.

    cp -a store other
    echo 'W1AW wx.txt@11-0d4a1185 0 68656c6c6f' | bulletins --store other receive
    echo 'W1AW b.txt@5-3a771143 0 776f' | bulletins receive & sleep 0.02
    mv other/pieces.log store/pieces.log
    wait
    bulletins show wx.txt

- **Right answer:** wx.txt is still there, by rule 2. `receive` could fail with 3, as it does if the new log
  is shorter.
- **What it did:** `receive` printed `logged 1 piece`, and exited with 0. The piece of wx.txt was gone from
  the log, with no warning and no unreadable-N file.

It takes an operator who moves files at just that time, so it should be rare. But nothing told the operator
to stop the commands first, and a station that runs `receive` for each packet often has one running.

### For the owner to decide

README.md or NOTES.md names each of these gaps. Each was seen in a run, and could hurt a user.

1. **A new edition can be dropped without a word, and ordinary gzip files do it.** Data that doesn't
   compress gives the same checksum for the same size. Run this twice:
   `head -c 2000 /dev/urandom | gzip -n > e.gz; bulletins cut e.gz e.gz | bulletins receive`. Both are
   e.gz@2023-de51dfa7. The second prints `logged 8 pieces` and exits with 0, and `read` prints the first.
2. **A sealed bulletin that was once dismissed can vanish without a word.** Seal one, damage its file, and
   dismiss it. The next `receive` of anything seals it again, and `list` shows it, though the ticket says
   that it stays hidden until it's heard. Now `clean`, and damage the file again. `list` and `request` print
   nothing of it, warn of nothing and exit with 0, and `read NAME` prints any other sealed one of that name.
   This goes with the second open question in NOTES.md.
3. **Sums are no second check on the content.** They use the same CRC as the whole, so wrong bytes that
   match a block's right sum match the bulletin's checksum too. A 512-byte bulletin whose first five bytes
   were XORed with 410671db01 was sealed and read wrong, with both of its right sums in the log.
4. **One byte inserted in the log makes the rest unreadable.** At offset 5, it hid all 15 pieces. `list`
   warned and exited with 0, and the next `receive` moved them to unreadable-1, which no command takes back.
5. **A whole correct copy can stay unsealed.** A 16-byte bulletin was heard right, and then each byte was
   heard wrong once. It wasn't sealed if those came from 16 other relays, or from the same call. `cut` gives
   every station the call LOCAL unless it's told otherwise.
6. **`receive` logs nothing until its input ends.** On a pipe that stays open, all that it had read was lost
   at SIGINT, SIGTERM or SIGHUP. None of it had been reported as logged.
7. **Readers hold up writers.** Four loops of `list` on an 18 MB log kept a `receive` waiting for 8 s.

### Tried, with nothing wrong

- A separate model of README.md's rules, against `receive`, `list`, `request`, `dismiss`, `clean` and
  `read`: 2,400 random stores and 73,000 steps, with shared names, ties, wrong sums and up to 25 relays.
- Requests answered over a noisy channel, with and without sums, for bulletins of up to 1 MB. All were sealed
  with the right content. With 30% of the pieces lost and 30% garbled, that took up to 64 rounds.
- Four writers at once, with about 900 runs of `receive`, `dismiss` and `clean` killed. A log cut short, and
  one with a bit flipped, at each of its 210 bytes. A limit on a file's size, and a full standard output.
- The store, the log, sealed/ and a sealed file as links. A pipe in place of a sealed file, a missing
  sealed/, a store inside a store, and the program's own log and output sent as bulletins.
- Sizes up to 2^56 and past it, the largest offsets and options, a name of 200 characters, a piece of 300 MB,
  and lines with CR LF, a NUL or bad UTF-8.
- Logs of up to 50 MB, with 100,000 bulletins, 100,000 relays, thousands of pieces overlapping, or every byte
  disputed. No command took over 3 s.
