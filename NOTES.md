# Notes

## Open questions about the spec

- **Which checksum, and who announces it?** The spec doesn't say. Here it's CRC-32, and every piece
  carries its bulletin's name, size and checksum. A CRC doesn't stop a forger, and each wrong
  combination that's tried has about one chance in four billion of matching it.
- **What if pieces disagree about the size or the checksum?** They're taken for different bulletins
  that share a name, so one garbled header can't spoil the real bulletin.
- **What's requested when nothing is missing, and the checksum still fails?** The wrong byte may be
  one that nobody disputes, so asking only for disputed bytes could go on forever. Once the latest
  reading of every disputed byte has been heard twice, or if there's no dispute, the whole bulletin
  is requested.
- **Is a partial bulletin ever given up?** The spec only says that it's carried forward, so never.

## Rules that must always hold

1. A bulletin is sealed only when every byte has been heard and its checksum matches.
2. A piece that was reported as logged is never lost before its bulletin is sealed, whether to a
   crash, a power cut, a piece that disagrees with it, or cleaning.
3. A sealed bulletin stays as it was sealed, whatever is heard later.
4. A repeat request covers every missing or disputed byte, in no more ranges than are allowed.
5. A request bridges received bytes only when it must, and then the smallest stretches first.
6. The number of combinations that are tried is bounded, however many pieces disagree.
7. A bulletin whose requests are answered correctly ends up sealed.
