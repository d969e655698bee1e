# Notes

## Open questions about the spec
- **Would a workshop take a position that it didn't list?** We assume not, since the wrong heat can
  ruin a load. It goes short instead. A workshop that would take anything lists everything.
- **Is a turn one position, or a workshop's whole need?** We assume one position, since otherwise
  there would be a single round and the two ways of taking turns couldn't differ.
- **Is "going without" getting nothing, or getting too few?** The report gives both risks.
- **Can a workshop envy a neighbor just for needing more?** We assume not. In each order it counts
  only as many of the neighbor's positions as it needs itself, best first by its own ranking.
- **Is envy about the chances, or about one draw?** We assume the chances. After a draw, whoever
  chose last would nearly always envy whoever chose first.
- **Should the risk of going short decide envy, or the better way?** We assume not, since the spec
  judges envy only by the ranking. So a neighbor isn't envied just because its share would be a full
  load more often. And a way can be called better, with a warning, though it leaves the workshop
  short more often. If a partial load is of no use, that risk should come first.
- **Are "Hòa" and "Hoà" the same name?** We assume not, though Vietnamese keyboards put that accent
  in either place. An invisible character, such as a zero-width space, makes a different name too.
  So a list that uses the other spelling is refused, and a position or a workshop that's entered
  once in each spelling counts as two.

## Rules that must always hold
1. No position is given twice in any order.
2. No position is given to pots that don't fit it.
3. On its turn a workshop takes the best free position on its list. It never gets more than it
   needs, and never goes short while a position that it could use stays empty.
4. Every choosing order is weighed exactly once.
5. A position's chances, including staying empty, total exactly one.
6. Envy is judged only by the envious workshop's own ranking.
7. Rounding never shows a possible thing as impossible, or an uncertain thing as certain.
8. Straight turns play every round in the order of the lots, and back-and-forth turns play every
   second round backward.
9. A sheet is obeyed in full, or else refused.
10. A workshop is never told "no difference" when one of its chances or risks would change.

## Other rules
- A workshop that has enough, or has nothing left to take, passes. The others keep their places.
- A need is at least 1, so a workshop that sits a firing out is left off the sheet. A need may be
  more than the kiln holds, and `prefers` may be empty.
- A workshop's lines can come in any order, but each only once. No list may name a position twice,
  so a ranking has no ties. A position's name can't have a comma in it.
- A line ends with LF or CR LF. Any other line break inside a line, such as a lone CR or U+2028, is
  a mistake, since it could hide a `too tall for` line in a comment or a name.
- A workshop's name can't contain "too tall for". And if a position has a name like `#1`, a line
  that's just that name, or a list that begins with it, is a mistake and not a comment.
- The first mistake that's found in a sheet is reported with its line, and no odds are printed. A
  sheet that isn't UTF-8 is refused as a whole, with no line.
- Ranks in the report, such as "top 2", leave out the positions that the pots are too tall for.
- An envy row shows the shortest top of the ranking in which the neighbor is ahead.
- One way of taking turns is better for a workshop if it brings more of some top part of its
  ranking on average, and less of none. If the other way leaves it short less often, the verdict
  says so too. If only that risk differs, the verdict names the safer way.
- Rounded figures take a half upward. A chance that would round to 0.0% or 100.0%, and isn't
  exactly that, is shown as <0.1% or >99.9%. An average that would round to a whole number, and
  isn't exactly that, is shown with a bound too, such as <0.01, >0.99 or <1.01.
