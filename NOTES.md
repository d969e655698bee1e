# Notes

## Rules that must always hold
1. In every order, no position is given twice, or to pots that don't fit it.
2. Straight turns play every round in the order of the lots, and back-and-forth turns play every
   second round backward.
3. In every order, by both ways, the protected workshops together get exactly the promise. That's
   the greatest number of positions that they could hold together, each taking only from its own
   ranking and no more than it needs.
4. On its turn a workshop takes the best free position on its list after which the promise can still
   be kept, so it passes over a position only when taking it would break the promise. It never gets
   more than it needs, and never goes short while a position that it could use stays empty.
5. Every choosing order is weighed exactly once, and a position's chances, including staying empty,
   total exactly one.
6. Envy is judged only by the envious workshop's own ranking.
7. A workshop is never told "no difference" when one of its chances or risks would change.
8. Rounding never shows a possible thing as impossible, or an uncertain thing as certain.
9. Every output agrees with the report, with protection or without. A played-out draw is exactly the
   outcome that the report counts for that order, and each figure on the one-page summary comes from
   the same exact chance that the report gives.
10. A sheet is obeyed in full, or else refused, and a workshop never gets a line that a blank line
    parts from it.
11. Names that differ only by invisible characters, or by Ð for Đ, are one name everywhere.

## Other rules

### The sheet
- A need is at least 1, so a workshop that sits a firing out is left off the sheet. A need may be
  more than the kiln holds, and `prefers` may be empty.
- The lines under a `workshop:` line can come in any order, but each only once. No list may name a
  position twice, so a ranking has no ties.
- The `yes` or `no` after `protected:` can be in any letter case. Any other value, even a blank, is
  a mistake.
- A line ends with LF or CR LF. Any other line break inside a line, such as a lone CR or U+2028, is
  a mistake, since it could hide a `too tall for` line in a comment or a name.
- A workshop's name can't contain "too tall for" or "protected", in any letter case. In a comment,
  any letter or digit before "too tall for:" or "protected:" counts as a word, however that heading
  is spaced. Marks alone don't, so `## too tall for: A` is simply commented out.
- An invisible character doesn't part a comma from a digit, or hide "too tall for" or "protected" in
  a name or a comment. A line or a list that has nothing else is a mistake, and isn't empty.
- A name on the sheet can't have a control character or a mark that changes the direction of text.
  After `--drawn`, such a mark is ignored like any other invisible character.
- The first mistake that's found in a sheet is reported with its line, and no odds are printed. A
  sheet that isn't UTF-8 is refused as a whole, with no line.

### The choosing and the report
- A workshop that has enough, or has nothing left that it may take, passes. The others keep their
  places, and a taken position never changes hands.
- Ranks, such as "top 2" in the report and "Top choice" on the one-page summary, leave out the
  positions that the pots are too tall for. With an empty ranking, the top choice reads "never".
- Envy is about the chances, and not about one draw. In each order a workshop counts only as many of
  a neighbor's positions as it needs itself, best first by its own ranking.
- The risk of going short decides neither envy nor the better way. If only that risk differs between
  the two ways, the verdict names the safer one.
- The report's rounded figures take a half upward. A chance that would round to 0.0% or 100.0%, and
  isn't exactly that, is shown as <0.1% or >99.9%. An average that would round to a whole number,
  and isn't exactly that, is shown with a bound too, such as <0.01, >0.99 or <1.01.
- The report has its section on protection whenever anyone is protected, even if the promise is 0.

### The draw
- A played-out draw shows a workshop's turns until it has enough, or up to the first on which it can
  take nothing. A round with no lines isn't shown.
- "Passing over" lists positions best first, and one position can be listed on several of a
  workshop's turns.
- For wrong names after `--drawn`, the message gives the first unknown or repeated name, or else the
  sheet's first workshop that was left out. A mistake in the sheet comes first.
- `--brief` with `--drawn` is a wrong command line, whatever the sheet has. A workshop that's called
  `--brief` needs `--` before it in a draw.
