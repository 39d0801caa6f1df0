# Notes

## Open questions about the spec
- **Is a pattern redundant if it wins a gap to no effect,** as a 3 over a 1 does, or a 2 over
  nothing? Taken as no. The spec says "patterns that others always overrule", and nothing overrules
  this one.
- **Does a tie count as being overruled?** Taken as yes, provided that one of the tied patterns
  stays. Where there's a choice, the later one in the file is the redundant one.
- **How near to a word's ends may it break?** The spec gives no margin, so by default every gap
  between two letters counts. `--left-min` and `--right-min` set margins, as in TeX.
- **Is a word that's only in the exception file "listed"?** Taken as no, since nobody vouches for
  it. A pattern that matches only such words is untested.

## Rules that must always hold
1. At each gap the highest matching digit wins, and only an odd one allows a break.
2. Every wrong or missed break is reported, and no correct one is.
3. Every blamed pattern really supplies the winning digit at that gap.
4. Removing all the redundant patterns, together, leaves every listed word's breaks unchanged.
5. Removing the needless exceptions as well changes the breaks of no listed or excepted word.
6. A pattern that matches no listed word is reported as untested, and never as redundant.
