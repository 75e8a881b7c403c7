# Reviews

## 2027-01-07, of commit 2af2ced

One bug was found. The commands below call the built program `bulletins`.

### Bug: logged pieces are lost, silently, if the store or its log is replaced during a command

Both cases start from a log of 18 MB, which only makes the moment easy to hit. It lasts about 0.1 s there.

    seq 2000000 > big
    bulletins cut big big | sed 1d | bulletins receive

**The store is moved aside, to start a new one, while `clean` runs.** This failed 6 times in 6.

    bulletins clean & sleep 0.02
    mv store store.old
    echo 'W1AW wx.txt@11-0d4a1185 0 68656c6c6f' | bulletins receive
    wait
    bulletins show wx.txt

- **Right answer:** wx.txt is partial, with 6 missing. Its piece was reported as logged after the move, and
  rule 2 of NOTES.md says that cleaning never loses such a piece. `clean` could fail, or clean the store
  that it read.
- **What it did:** `receive` printed `logged 1 piece`. `clean` printed `cleaned the log from 60 to 18436083
  bytes`, and exited with 0. The new store then had only the old store's bulletin. `show` said `no bulletin
  is called wx.txt` for both stores, and there was no warning and no unreadable-N file.

**The log is replaced by a longer one, as from a backup, while `receive` runs.** This failed 3 times in 3.

    cp -a store other
    echo 'W1AW wx.txt@11-0d4a1185 0 68656c6c6f' | bulletins --store other receive
    echo 'W1AW b.txt@5-3a771143 0 776f' | bulletins receive & sleep 0.02
    mv other/pieces.log store/pieces.log
    wait
    bulletins show wx.txt

- **Right answer:** wx.txt is still there, by rule 2. `receive` could fail with 3, as it does if the new log
  is shorter.
- **What it did:** `receive` printed `logged 1 piece`, and exited with 0. The piece of wx.txt was gone from
  the log, with no warning and no unreadable-N file.

It takes an operator who moves files at just that time, so it should be rare. But nothing told the operator
to stop the commands first, and a station that runs `receive` for each packet often has one running.

### For the owner to decide

README.md or NOTES.md names each of these gaps. Each was seen in a run, and could hurt a user.

1. **A new edition can be dropped without a word, and ordinary gzip files do it.** Data that doesn't
   compress gives the same checksum for the same size. Run this twice:
   `head -c 2000 /dev/urandom | gzip -n > e.gz; bulletins cut e.gz e.gz | bulletins receive`. Both are
   e.gz@2023-de51dfa7. The second prints `logged 8 pieces` and exits with 0, and `read` prints the first.
2. **A sealed bulletin that was once dismissed can vanish without a word.** Seal one, damage its file, and
   dismiss it. The next `receive` of anything seals it again, and `list` shows it, though the ticket says
   that it stays hidden until it's heard. Now `clean`, and damage the file again. `list` and `request` print
   nothing of it, warn of nothing and exit with 0, and `read NAME` prints any other sealed one of that name.
   This goes with the second open question in NOTES.md.
3. **Sums are no second check on the content.** They use the same CRC as the whole, so wrong bytes that
   match a block's right sum match the bulletin's checksum too. A 512-byte bulletin whose first five bytes
   were XORed with 410671db01 was sealed and read wrong, with both of its right sums in the log.
4. **One byte inserted in the log makes the rest unreadable.** At offset 5, it hid all 15 pieces. `list`
   warned and exited with 0, and the next `receive` moved them to unreadable-1, which no command takes back.
5. **A whole correct copy can stay unsealed.** A 16-byte bulletin was heard right, and then each byte was
   heard wrong once. It wasn't sealed if those came from 16 other relays, or from the same call. `cut` gives
   every station the call LOCAL unless it's told otherwise.
6. **`receive` logs nothing until its input ends.** On a pipe that stays open, all that it had read was lost
   at SIGINT, SIGTERM or SIGHUP. None of it had been reported as logged.
7. **Readers hold up writers.** Four loops of `list` on an 18 MB log kept a `receive` waiting for 8 s.

### Tried, with nothing wrong

- A separate model of README.md's rules, against `receive`, `list`, `request`, `dismiss`, `clean` and
  `read`: 2,400 random stores and 73,000 steps, with shared names, ties, wrong sums and up to 25 relays.
- Requests answered over a noisy channel, with and without sums, for bulletins of up to 1 MB. All were sealed
  with the right content. With 30% of the pieces lost and 30% garbled, that took up to 64 rounds.
- Four writers at once, with about 900 runs of `receive`, `dismiss` and `clean` killed. A log cut short, and
  one with a bit flipped, at each of its 210 bytes. A limit on a file's size, and a full standard output.
- The store, the log, sealed/ and a sealed file as links. A pipe in place of a sealed file, a missing
  sealed/, a store inside a store, and the program's own log and output sent as bulletins.
- Sizes up to 2^56 and past it, the largest offsets and options, a name of 200 characters, a piece of 300 MB,
  and lines with CR LF, a NUL or bad UTF-8.
- Logs of up to 50 MB, with 100,000 bulletins, 100,000 relays, thousands of pieces overlapping, or every byte
  disputed. No command took over 3 s.

## 2027-01-07, of commit d9a19ca

A second review, of what the first didn't try. It found two bugs, both unlikely in daily use. The first
review's bug is still open. Each case starts with no store.

### Bug: a crafted piece that's torn in the log locks the store, or dismisses another bulletin

Each N0BAD line is a valid piece, whose bytes look like a record of the log. `truncate` stands for a crash
during its append.

**Every command on the store fails from then on.**

    echo 'W1AW wx.txt@11-0d4a1185 0 68656c6c6f20776f726c64' | bulletins receive
    echo 'N0BAD x@99-00000000 0 0100000000000000c4268d3ca84da62d3f21' | bulletins receive
    truncate -s -1 store/pieces.log
    bulletins read wx.txt

- **Right answer:** a warning, `hello world` and exit code 0, as with other bytes in that piece. NOTES.md says
  that torn or damaged bytes are reported and skipped, with no change to the exit code.
- **What it did:** `read`, `list`, `show`, `request`, `dismiss`, `receive` and `clean` all said `the log has a
  record that this version can't read`, and exited with 3. So nothing more is logged until the log is mended
  by hand. In place of the tear, a bit flipped in any of 49 of the log's 132 bytes made `list` fail too.

**Another bulletin is dismissed, though nobody ran `dismiss`.**

    echo 'W1AW wx.txt@11-0d4a1185 0 68656c6c6f' | bulletins receive
    hex=1700000000000000686cff689da5040a81fc6583df3087abfcfa4677782e7478741b85114a0d0b21
    echo "N0BAD x@99-00000000 0 $hex" | bulletins receive
    truncate -s -1 store/pieces.log
    bulletins request

- **Right answer:** `wx.txt@11-0d4a1185 5-10`, by rule 4. The torn piece should only count as never heard.
- **What it did:** it warned of 49 skipped bytes, printed no request, and exited with 0. After a `clean`,
  `show wx.txt` said `no bulletin is called wx.txt`.

Both take a hostile sender who guesses where in the log its piece will lie, and then a tear or damage in that
very piece. I saw no way for it to happen by accident. README.md says that a forger can fake content, but not
that one can do these.

### Small bug: a store's path can't end in `/.`

    echo 'W1AW wx.txt@11-0d4a1185 0 68656c6c6f' | bulletins receive
    bulletins --store store/. list

- **Right answer:** the same as for `--store store`, since it's the same folder. `.`, `store/./` and
  `sealed/..` all work. A script gets such a path from `"$PWD/$(dirname "$0")"`.
- **What it did:** it exited with 3, and said `"(an invalid path, such as one with a name that's empty, . or
  .., or contains a slash)": the path or the operation is invalid`. `receive`, `dismiss`, `clean` and `read`
  fail in the same way. Nothing in the store is lost.

### For the owner to decide

These carry on from the first review's list. Each was seen in a run.

8. **A garbled name seals a short bulletin under the wrong name.** The checksum doesn't cover the name. After
   `printf 'zone 1: calm' > z; bulletins cut zone1 z | sed s/zone1/zone3/ | bulletins receive`, `read zone3`
   prints zone 1's forecast and exits with 0. Once the real zone3 is sealed, `read zone3` refuses both, and
   `dismiss` refuses the false one because it's sealed. That's the trouble that the ticket wanted to be rid of.
   The way out, to `clean` and then delete its file, is only in NOTES.md.
9. **The searches do seal wrong content, about once in a million that run out.** README.md gives only the
   chance for one combination. Of 2,000,000 bulletins of 48 bytes, each with 12 overlaps and only random bytes
   in its pieces, 3 were sealed. Nothing tells such a seal from one that needed no search, and by rule 3 the
   right bytes can't replace it.
10. **Every `receive` searches each unverified bulletin again, even a dismissed one.** With 1,000 bulletins
    like those, a `receive` of nothing took 0.6 s, both before and after all were dismissed. With 10,000 it took
    7 s. No command drops them, so a station that runs `receive` for each packet only gets slower.

### Tried, with nothing wrong

- Real system calls that fail, by strace: 7,115 runs of every command but `cut`, with each call on a file in
  turn failing with EIO, ENOSPC or EACCES, failing from there on, or killed. The writers also ran on a torn log
  and after an unfinished append. No reported piece, seal, dismissal or unreadable byte was lost. The runtime
  panics before any work if it can't examine the standard streams, which only the injection brought about.
- Permissions: a read-only store, and a log, sealed/, sealed file or `appending` that can't be read or
  written. Cleaning keeps the log's mode, though unreadable-N doesn't take that mode.
- Closed standard streams, a full standard error, and pipes as FILE. Paths of stores with spaces, quotes, a
  newline, bad UTF-8, `..` or a link. A name in sealed/ that isn't UTF-8, and bulletins called `help` or `sums`.
- Builds of 6aa59bc, 6cc89e0 and 21870eb. Their stores give the same answers now, and each refuses a log with
  records that it doesn't know, and leaves it as it is.
- A bulletin of 2.3 GB, logged, cleaned, sealed and read, with each write taking at most 15 s and 7 GB. A
  bulletin of 20 KB heard in 200,000 noisy pieces at random offsets, at under 4 s a command.
- The last of the 2,048 combinations: 11 outvoted right bytes in 5 MB were sealed, and 12 weren't.

Real power cuts, other users and other file systems still haven't been tried.
