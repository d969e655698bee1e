# Drawing Lots for Kiln Shelves

Workshops that share a kiln draw lots for the order of choosing, and then take one position at a
turn. `kiln-lots` plays out every order, under straight turns (1 2 3, 1 2 3) and back-and-forth
turns (1 2 3, 3 2 1). It prints:

- each workshop's exact chance of each position, and its risk of getting too few or nothing
- who gets each position, and how often it stays empty
- any grounds for envying a neighbor
- which way of taking turns is better for each workshop

## Running it

    stet release -o out/kiln-lots
    out/kiln-lots examples/village.txt

That prints, among the rest:

    Lan needs 2                       straight  back-and-forth
      1. Giữa dưới                 1/3   33.3%     1/3   33.3%
      2. Giữa trên                 1/4   25.0%     1/4   25.0%
      3. Sát vách                13/24   54.2%    5/12   41.7%
      4. Cửa lò                      0    0.0%       0    0.0%
      5. Nóc lò                   5/12   41.7%    7/12   58.3%
      -  Cuối lò (not listed)        0    0.0%       0    0.0%
      Gets fewer than 2          11/24   45.8%    5/12   41.7%
      Gets nothing                   0    0.0%       0    0.0%

Give `-` as the file to read standard input. The exit code is 1 for a mistake in the sheet, 2 for a
wrong command line or a file that can't be read, and 3 if the output can't be written. Eight
workshops take about a quarter of a second with 60 positions, and three seconds with 1,000.

## The sheet

A UTF-8 text file lists the kiln's positions, and then one to eight workshops.

    # A line that begins with # is a comment.
    positions: Cửa lò, Giữa, Nóc lò

    workshop: Lan
    needs: 2
    prefers: Giữa, Cửa lò
    too tall for: Nóc lò

    workshop: Bình
    needs: 1
    prefers: Giữa, Nóc lò, Cửa lò

`prefers` goes from best to worst, and **a workshop never takes a position that it didn't list**.
`too tall for` is optional, and overrules `prefers`. In names, case and extra spaces don't matter,
but accents do.

## Reading the envy table

    Workshop  Envies  Grounds   Of its  It gets       Neighbor gets
    Lan       Hương   possible  top 2   7/12 (0.58)   3/4 (0.75)

Of Lan's two favorite positions, Lan gets 7/12 on average and Hương gets 3/4. The grounds are only
*possible*, because Lan is ahead at another point in the ranking, so it depends on how much Lan
values those two. With *clear* grounds, Lan would gain by a swap however much each is worth.

## What's proved, and what's tested

Proved, for every kiln and both ways of taking turns:

- **Choosing.** Every round follows the order of the lots, and back-and-forth turns play every
  second round backward. On its turn, a workshop that still needs a position takes the best free one
  in its ranking. The choosing always ends. src/rules.stet has these rules as they're proved.
- **What can't happen.** No position is given twice, or to a workshop that didn't rank it or whose
  pots are too tall. Nobody gets more than they need, or goes short while a position in their
  ranking stays empty. A workshop that gets nothing lost all of its choices to earlier lots.
- **Counting.** Every choosing order is counted exactly once. Each count, of a position won or left
  empty and of going short or getting nothing, is the number of orders in which that happens. A
  position's counts, including staying empty, add up to the number of orders.
- **Envy.** It's counted over those same orders, from the workshop's own ranking and need and from
  who holds the positions in that ranking. A neighbor is listed, once, exactly when it's ahead in
  some top part of the ranking, with the figures for the shortest such part. The grounds are clear
  exactly when the workshop is ahead in none.
- **The better way.** A way is better for a workshop exactly when it's ahead in some top part of the
  ranking and behind in none. That comes with a warning exactly when the other way leaves the
  workshop short less often. The verdict is "no difference" only if the workshop's chances of the
  positions in its ranking, and its risk of going short, are all the same.
- **Rounding.** Only an impossible thing is written as 0.0%, and only a certain one as 100.0%. An
  average that isn't whole has a figure in brackets, which never ends in .00.
- **The sheet.** If it's accepted, the kiln has its positions and workshops, and each workshop has
  the need, the ranking and the "too tall for" list that its own lines give, with no name left out.
  This starts from lines that have already been split into a heading and a value.

Only tested:

- Splitting the sheet into those lines, tidying and matching names, accepting a good sheet, and
  naming the mistake in a bad one. Random sheets of up to eight workshops have to read back as they
  were written. With a line break added or removed, a sheet without comments has to be refused, or
  keep everyone's wishes.
- The digits of fractions and rounded figures, for each chance that can come up, and for each
  average up to just past 2.
- That the report prints each count and verdict in the right row and column. Every printed figure
  is compared with a separate, plain model, on random villages of up to four workshops and on two
  fixed ones of each size from five to eight.
- That the risk of getting nothing is the same by both ways, which is why no verdict mentions it.
- The report's layout, the command line and the exit codes.

The proofs don't rule out a crash. Indexes and arithmetic that aren't proved safe are checked at run
time, and so is the limit of one to eight workshops.
