# Reviews

## 2027-01-07, at 72b39dd

**No bug found.**

### What I tried
- 3,000 random sheets of one to eight workshops and up to 14 positions, against a separate model
  that finds the promise by matching. Every word of the report, of `--brief` and of `--drawn`
  agreed. The sheets had protection, empty rankings, near-identical rankings, the largest need, odd
  names, both ways of encoding accents, no-break spaces, a byte-order mark and CR LF.
- 4,000 damaged copies of the protected example: cut short, or with text lost, added or repeated.
  None caused a panic, and none that was refused printed any odds.
- The same sheet twice over, the report piped back in, UTF-16, a link, a pipe, a folder, a full or
  closed output, the options in odd places, and bad names after `--drawn`.
- Eight workshops with 24 to 1,000 positions, with none, seven or all protected. With all protected,
  60 positions took 2 s and 1,000 took 42 s. `--brief` took about as long as the report.

### For the owner to decide
Each of these follows a rule in README.md or NOTES.md, but could hurt someone. Worst first.

1. **A wrapped line that begins with `#` can be lost as a comment, with no warning.** It's only
   refused if it begins with a position's whole name. Here one line break has slipped into the name
   "Giữa #2", and `--drawn Lan` prints "Lan takes Giữa #2", which her pots don't fit. Without the
   break she takes Giữa.

       positions: Giữa, Giữa #2
       workshop: Lan
       needs: 1
       prefers: Giữa #2, Giữa
       too tall for: Giữa
       #2

   Likewise, if `positions:` and `prefers:` are both written as `#1, #2` with `#3, #4` on the next
   line, the kiln has two positions, and a lone workshop that needs 3 always goes short. And
   `# big jars too tall for: A`, where a limit has run into a comment, sets no limit. Should such
   comments be refused too, under rule 9 in NOTES.md?
2. **A protected workshop can take most of the kiln by overstating its need.** In the example, give
   Lan `needs: 20` and `protected: yes`. Bình and Tuấn then always get nothing. README.md tells the
   village to agree to a protected workshop's list, but not to its need. Should it?
3. **One shelf can be given twice, under two names that look the same.** With `positions: A, A`,
   where the second has a zero-width space after it, one workshop can list each, and the draw shows
   both taking "A". Should invisible characters in a name be refused?
4. **`--brief` doesn't use its ticket's words at the two ends.** A risk of 1/24 reads "under 1 in
   10", where the ticket asks for "never". That's the open question in NOTES.md. I'd keep it, since
   "never" would tell a workshop that it can't be left with nothing when it can.
