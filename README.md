# Drawing Lots for Kiln Shelves

Workshops that share a kiln draw lots for the order of choosing, and then take one position at a
turn. `kiln-lots` plays out every order, under straight turns (1 2 3, 1 2 3) and back-and-forth
turns (1 2 3, 3 2 1). It prints:

- each workshop's exact chance of each position, and its risk of getting too few or nothing
- who gets each position, and how often it stays empty
- any grounds for envying a neighbor
- which way of taking turns is better for each workshop

## Running it

    stet release -o out/kiln-lots
    out/kiln-lots examples/village.txt

That prints, among the rest:

    Lan needs 2                       straight  back-and-forth
      1. Giữa dưới                 1/3   33.3%     1/3   33.3%
      2. Giữa trên                 1/4   25.0%     1/4   25.0%
      3. Sát vách                13/24   54.2%    5/12   41.7%
      4. Cửa lò                      0    0.0%       0    0.0%
      5. Nóc lò                   5/12   41.7%    7/12   58.3%
      -  Cuối lò (not listed)        0    0.0%       0    0.0%
      Gets fewer than 2          11/24   45.8%    5/12   41.7%
      Gets nothing                   0    0.0%       0    0.0%

Give `-` as the file to read standard input. The exit code is 1 for a mistake in the sheet, 2 for a
wrong command line or a file that can't be read, and 3 if the output can't be written. Eight
workshops take about a quarter of a second with 60 positions, and three seconds with 1,000.

## The sheet

A UTF-8 text file lists the kiln's positions, and then one to eight workshops.

    # A line that begins with # is a comment.
    positions: Cửa lò, Giữa, Nóc lò

    workshop: Lan
    needs: 2
    prefers: Giữa, Cửa lò
    too tall for: Nóc lò

    workshop: Bình
    needs: 1
    prefers: Giữa, Nóc lò, Cửa lò

`prefers` goes from best to worst, and **a workshop never takes a position that it didn't list**.
`too tall for` is optional, and overrules `prefers`. In names, case and extra spaces don't matter,
but accents do.

## Reading the envy table

    Workshop  Envies  Grounds   Of its  It gets       Neighbor gets
    Lan       Hương   possible  top 2   7/12 (0.58)   3/4 (0.75)

Of Lan's two favorite positions, Lan gets 7/12 on average and Hương gets 3/4. The grounds are only
*possible*, because Lan is ahead at another point in the ranking, so it depends on how much Lan
values those two. With *clear* grounds, Lan would gain by a swap however much each is worth.

## What's proved, and what's tested

Proved, for every kiln and every order:

- No position is given twice, or to a workshop that didn't rank it or whose pots are too tall.
- On its turn, a workshop that still needs a position takes the best free one in its ranking. It
  never gets more than it needs, and nobody in the order goes short while a position in their
  ranking stays empty.
- A position's counts, including staying empty, add up to exactly the number of orders counted.
  Each order counts it for its holder alone, and pots that don't fit it have a count of zero.
- Counting an order for envy depends only on the workshop's own ranking and need, and on who holds
  the positions in that ranking. From those counts, envy is found exactly when a neighbor is ahead
  in some top part of the ranking, and is clear exactly when the workshop is ahead in none.

Only tested:

- That every order comes up once (for each number of workshops), and that fractions are exact and
  rounding hides no small risk (for each chance that can come up).
- Whose turn comes next, that the choosing ends, that each order is counted, the risks of going
  without, the list of who envies whom and the better way for each workshop. These are compared
  with a separate, plain model on random kilns.
- Reading the sheet, and printing the report.

Indexes and arithmetic that aren't proved safe are checked at run time.
