# Reviews

## 2027-01-07, second review, at 8022bd7

**No bug found.**

### What I tried
This looks where the review below didn't. I used the release, built as README.md says.

- The 15 given cases, which all match.
- 600 random sheets of up to eight workshops and 60 positions. The report and the draw are byte for
  byte what they were before `--brief`, and with nobody protected the report is what it was before
  protection. Shuffling a sheet's workshops and positions changed no chance, envy row or verdict.
- Every `--drawn` order of 150 sheets with up to five workshops and 15 to 60 positions. The draws
  add up to the report's counts, and each draw's turns agree with its table.
- 60,000 small sheets, looking for a protected workshop that goes short more often than it would
  with nobody protected. There was none.
- Every Vietnamese vowel and đ, in both cases and in each way of encoding its marks, in `too tall
  for` and after `--drawn`. Each matched just its own letter. Every Unicode character in a
  position's name was either accepted or refused as a mistake, with no panic.
- Lines in the wrong place, comments at the end of a line, commas in names, oddly written needs, and
  options that are shortened, repeated or given a value.
- Nine patterns of wishes for 60 positions, with seven or all eight workshops protected. The slowest
  took 2.2 s, where ten are allowed. Three workshops with 20,000 positions took 0.1 s.

### For the owner to decide
These are new, and the four points of the review below still stand. Worst first.

1. **An optional line above its `workshop:` line goes to the workshop before, with no warning.**
   Blank lines mean nothing. README.md doesn't say so, and NOTES.md says that a workshop's lines
   "can come in any order". Here `--drawn Bình Lan` prints "Bình takes Nóc", since the limit went to
   Lan. A `protected: yes` in that place protects Lan in the same way.

       positions: Nóc, Giữa

       workshop: Lan
       needs: 1
       prefers: Giữa, Nóc

       too tall for: Nóc
       workshop: Bình
       needs: 1
       prefers: Nóc, Giữa

   It also happens when a workshop sits a firing out. In the example, comment out Tuấn's first three
   lines and miss his last, and Hương becomes too tall for Nóc lò. I don't count it as a bug, since
   each line does go to the `workshop:` line above it. Should a line that a blank line parts from
   its workshop be refused, or should README.md warn of it?
2. **A comma in a position's name makes two positions, so one shelf can be given twice.** Write a
   decimal the Vietnamese way, as `positions: Kệ 1,5 m`, and let two workshops each need 1 and
   prefer `Kệ 1,5 m`. `--brief` says that neither ever goes short, though one always must. The
   report and the draw do show the halves, "Kệ 1" and "5 m", but that page names no positions. Only
   NOTES.md says that a name can't have a comma. Should README.md?
3. **Đ has a look-alike, Ð (U+00D0), which makes a different name.** With `positions: Đáy`, the line
   `prefers: Ðáy` is safely refused, but as 'the kiln has no position called "Ðáy"', and the reader
   can't see why. A kiln that lists both spellings has that shelf twice. Should README.md mention
   it beside "Hòa" and "Hoà"?

## 2027-01-07, at 72b39dd

**No bug found.**

### What I tried
- 3,000 random sheets of one to eight workshops and up to 14 positions, against a separate model
  that finds the promise by matching. Every word of the report, of `--brief` and of `--drawn`
  agreed. The sheets had protection, empty rankings, near-identical rankings, the largest need, odd
  names, both ways of encoding accents, no-break spaces, a byte-order mark and CR LF.
- 4,000 damaged copies of the protected example: cut short, or with text lost, added or repeated.
  None caused a panic, and none that was refused printed any odds.
- The same sheet twice over, the report piped back in, UTF-16, a link, a pipe, a folder, a full or
  closed output, the options in odd places, and bad names after `--drawn`.
- Eight workshops with 24 to 1,000 positions, with none, seven or all protected. With all protected,
  60 positions took 2 s and 1,000 took 42 s. `--brief` took about as long as the report.

### For the owner to decide
Each of these follows a rule in README.md or NOTES.md, but could hurt someone. Worst first.

1. **A wrapped line that begins with `#` can be lost as a comment, with no warning.** It's only
   refused if it begins with a position's whole name. Here one line break has slipped into the name
   "Giữa #2", and `--drawn Lan` prints "Lan takes Giữa #2", which her pots don't fit. Without the
   break she takes Giữa.

       positions: Giữa, Giữa #2
       workshop: Lan
       needs: 1
       prefers: Giữa #2, Giữa
       too tall for: Giữa
       #2

   Likewise, if `positions:` and `prefers:` are both written as `#1, #2` with `#3, #4` on the next
   line, the kiln has two positions, and a lone workshop that needs 3 always goes short. And
   `# big jars too tall for: A`, where a limit has run into a comment, sets no limit. Should such
   comments be refused too, under rule 9 in NOTES.md?
2. **A protected workshop can take most of the kiln by overstating its need.** In the example, give
   Lan `needs: 20` and `protected: yes`. Bình and Tuấn then always get nothing. README.md tells the
   village to agree to a protected workshop's list, but not to its need. Should it?
3. **One shelf can be given twice, under two names that look the same.** With `positions: A, A`,
   where the second has a zero-width space after it, one workshop can list each, and the draw shows
   both taking "A". Should invisible characters in a name be refused?
4. **`--brief` doesn't use its ticket's words at the two ends.** A risk of 1/24 reads "under 1 in
   10", where the ticket asks for "never". That's the open question in NOTES.md. I'd keep it, since
   "never" would tell a workshop that it can't be left with nothing when it can.
