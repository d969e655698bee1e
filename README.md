# Drawing Lots for Kiln Shelves

Workshops that share a kiln draw lots for the order of choosing, and then take one position at a
turn. `kiln-lots` tells each workshop its exact chance of each position, so that the village can
agree on a fair way to choose. It plays out every order that the lots could give, under straight
turns (1 2 3, 1 2 3) and back-and-forth turns (1 2 3, 3 2 1), and compares the two ways. On the day
of the draw, it plays out the order that was really drawn.

## Running it

From the top of this project, build the command and give it a sheet.

    stet release -o out/kiln-lots
    out/kiln-lots examples/village.txt

That prints the report for a village of four workshops. You can give `-` in place of the file to
read the sheet from standard input.

## Writing a sheet

A sheet is a UTF-8 text file. It lists the kiln's positions, and then one to eight workshops.

    # A line that begins with # is a comment.
    positions: Cửa lò, Giữa, Nóc lò

    workshop: Lan
    needs: 2
    prefers: Giữa, Cửa lò
    too tall for: Nóc lò
    protected: yes

    workshop: Bình
    needs: 1
    prefers: Giữa, Nóc lò, Cửa lò

- `needs` says how many positions the workshop wants.
- `prefers` ranks the positions from best to worst. **A workshop never takes a position that it
  didn't list.**
- `too tall for` is optional. It names the positions that the pots don't fit, and overrules
  `prefers`.
- `protected` is `yes` or `no`, and no line means no.
  [Protecting workshops](#protecting-workshops) says what it does.

Leave a blank line before each workshop, and none among its lines. In a name, case and extra spaces
don't matter, but accents do. If the sheet has a mistake, the command says which line it's on.

## Reading the report

The report begins with each workshop's chance of each position, by both ways of taking turns. Here
is Lan's part of it, for examples/village.txt:

    Lan needs 2                       straight  back-and-forth
      1. Giữa dưới                 1/3   33.3%     1/3   33.3%
      2. Giữa trên                 1/4   25.0%     1/4   25.0%
      3. Sát vách                13/24   54.2%    5/12   41.7%
      4. Cửa lò                      0    0.0%       0    0.0%
      5. Nóc lò                   5/12   41.7%    7/12   58.3%
      -  Cuối lò (not listed)        0    0.0%       0    0.0%
      Gets fewer than 2          11/24   45.8%    5/12   41.7%
      Gets nothing                   0    0.0%       0    0.0%

With straight turns, Lan gets her first choice, Giữa dưới, in a third of the orders. She goes short,
which means that she gets fewer positions than she needs, in 11 orders out of 24.

The next two tables show how often each position goes to each workshop, and how often it stays
empty. Then comes the envy table. Last, the report compares the two ways, and says which is better
for each workshop by its own ranking.

### The envy table

A workshop has grounds for envy if a neighbor gets more of its favorite positions than it does
itself, on average. In the example, the table begins:

    With straight turns:
      Workshop  Envies  Grounds   Of its  It gets       Neighbor gets
      Lan       Hương   possible  top 2   7/12 (0.58)   3/4 (0.75)

Of Lan's two favorite positions, Lan gets 7/12 on average and Hương gets 3/4. The grounds are only
*possible*, because Lan is ahead at another point in the ranking, so it depends on how much Lan
values those two. With *clear* grounds, Lan would gain by a swap however much each is worth. A
row shows the shortest top of the ranking in which the neighbor is ahead.

## The day of the draw

After `--drawn`, name each workshop once, first lot first. Put quotes around a name that has a space
in it.

    out/kiln-lots examples/village.txt --drawn Lan Hương Bình Tuấn

In place of the report, this prints the turns by each way, and who then holds each position. It
begins:

    WITH STRAIGHT TURNS
    Round 1
      Lan takes Giữa dưới
      Hương takes Giữa trên
      Bình takes Cửa lò
      Tuấn stops with 0 of 1
    Round 2
      Lan takes Sát vách
      Hương takes Nóc lò
      Bình stops with 1 of 2

A workshop stops when it still needs a position, and there's none left that it may take.

## One page to pin up

Add `--brief` to sum up the odds in plain words.

    out/kiln-lots examples/village.txt --brief

In place of the report, this prints:

    HOW OFTEN, IN TEN FIRINGS

    Workshop  Needs  Top choice  Nothing  Short, straight  Short, back-and-forth
    Lan       2      3 in 10     never    5 in 10          4 in 10
    Bình      2      3 in 10     never    always           9 in 10
    Hương     2      8 in 10     never    never            never
    Tuấn      1      3 in 10     2 in 10  2 in 10          2 in 10

    The better way for each workshop, by its own ranking:
      Lan    it depends: straight for its top 3, back-and-forth for its top 5
      Bình   back-and-forth
      Hương  it depends: straight for its top 4, back-and-forth for its top 2
      Tuấn   no difference

"Top choice" is the chance of the report's number 1 for that workshop, and "Nothing" is its risk of
getting no position. Both are the same by either way. "Short" is its risk of getting fewer than it
needs. If anyone is protected, a line under the title names them.

Each figure is the report's exact chance, rounded to the nearest whole number in ten, with a half
going upward. But **"never" and "always" mean exactly that**, so a chance of 1/24 reads "under 1 in
10", and 23/24 reads "over 9 in 10". The better way goes by the exact chances, so it can name a way
even where the rounded figures are equal.

`--brief` can come before the sheet too, but can't be used with `--drawn`.

## Protecting workshops

Tall pots fit few positions, and neighbors who could go anywhere may take those first. So the
village can agree to protect some workshops. The *promise* is the greatest number of positions that
they could hold together, each taking only from its own ranking and no more than it needs. On its
turn every workshop, protected or not, takes the best free position in its ranking after which the
promise can still be kept. If there's none it takes nothing, so even the first lot may get nothing.

**The village should agree to a protected workshop's need as well as its list.** If it lists only
the best shelf, it can be sure of that shelf, whatever the lots say. It may state any need, and with
a large one it can take most of the kiln. And the promise is to the protected workshops together, so
where there isn't room for them all, one of them can still go short.

The sheet examples/protected.txt has the same village, with Bình and Tuấn protected.

    out/kiln-lots examples/protected.txt

The report gains a last section, which begins:

    WHAT PROTECTION CHANGES
    Protected: Bình, Tuấn
    Positions promised: 3

    Risk of going short            straight  back-and-forth
      Lan, with protection        1  100.0%       1  100.0%
      Lan, without            11/24   45.8%    5/12   41.7%
      Bình, with protection       0    0.0%       0    0.0%
      Bình, without               1  100.0%   11/12   91.7%

"Without" means with nobody protected.

In a draw, a workshop passes over the free positions that the promise keeps it from.

    out/kiln-lots examples/protected.txt --drawn Lan Hương Bình Tuấn

With the same lots as before, the draw now begins:

    WITH STRAIGHT TURNS
    Round 1
      Lan takes Giữa trên, passing over Giữa dưới
      Hương takes Nóc lò, passing over Sát vách, Giữa dưới
      Bình takes Giữa dưới
      Tuấn takes Cửa lò
    Round 2
      Lan stops with 1 of 2, passing over Sát vách

## Slips on the sheet

The command refuses a sheet with any of the mistakes below, since they could give a workshop the
wrong shelf. The words in bold warn of slips that it can't catch.

### Blank lines

A `needs`, `prefers`, `too tall for` or `protected` line is a mistake if a blank line comes anywhere
between it and the `workshop:` line above it. A line of spaces is blank, and a comment isn't. But
**with no blank line between, a line belongs to the workshop above**, even if it was meant for the
next, or for one that's commented out.

### Comments

`#` is only for comments on lines of their own, so it's a mistake in the name of a position or a
workshop. A comment with words before "too tall for:" or "protected:", in any letter case, is a
mistake too, since that line may have run into it. A line that's simply commented out, such as
`# too tall for: A`, stays a comment. So **a line that runs into a comment with no words counts as
commented out**, even a "too tall for" line.

### Commas

In a list of positions, a comma with a digit, 0 to 9, directly on both sides is a mistake. So write
`Kệ 1.5 m` for `Kệ 1,5 m`, and `1, 2, 3` for `1,2,3`. **Every other comma in a list separates two
names**, so `Kệ 1,Kệ 2` is two positions, and so is `Kệ trên, bên trái`.

### Names that look the same

In names, on the sheet and after `--drawn`, invisible characters (those that Unicode calls
default-ignorable) don't matter, so a name with nothing visible is blank. Ð (U+00D0) and ð match Đ
and đ, and never D or d. **Other look-alikes make different names**, such as a Latin A and a
Cyrillic А. The letter that an accent is on matters too, so **"Hòa" and "Hoà" are different
names**. A name is printed as it was declared.

## Exit codes and speed

The exit code is 1 for a mistake in the sheet, 2 for a wrong command line or a file that can't be
read, and 3 if the output can't be written. After `--drawn`, a name that's unknown, repeated or left
out makes a wrong command line.

Eight workshops take about a quarter of a second with 60 positions, and three seconds with 1,000. If
all eight are protected, they take about two and a half seconds with 60, and forty with 1,000.

## What's proved, and what's tested

The choosing and the counting are proved, for every kiln and both ways of taking turns. But **the
first step and the last are only tested**: picking out the sheet's lines and names, and putting the
results on the page.

These things are proved:

- **Choosing.** Every round follows the order of the lots, and back-and-forth turns play every
  second round backward. On its turn, a workshop that still needs a position takes the best free one
  in its ranking after which the promise can still be kept. With nobody protected, that's simply the
  best free one. The choosing always ends. src/rules.stet has these rules as they're proved.
- **The promise.** The promise is the most that the protected workshops could hold together, and
  in every order they get exactly that many between them. One of them can still go short.
- **What can't happen.** No position is given twice, or to a workshop that didn't rank it or whose
  pots are too tall. Nobody gets more than they need, or goes short while a position in their
  ranking stays empty. If a workshop gets nothing, each of its choices went to an earlier lot, or
  would have broken the promise.
- **The day of the draw.** If the names are accepted, they give one of the orders that the report
  counts, and the draw ends just as the report counts it. Each turn that's shown follows the rules.
  The workshop passes over exactly the free positions that it ranks above the one it takes, or all
  the free ones in its ranking if it stops. Taking any of them would have broken the promise.
- **Counting.** Every choosing order is counted exactly once. Each count, of a position won or left
  empty and of going short or getting nothing, is the number of orders in which that happens. A
  position's counts, including staying empty, add up to the number of orders.
- **Envy.** A workshop compares shares only by its own ranking and need. A share is *ahead* if it
  averages more of the workshop's top choice, or of its top two, and so on. A neighbor is listed,
  once, exactly when its share is ahead somewhere, with the figures for the first such point. The
  grounds are clear exactly when the workshop's own share is ahead nowhere.
- **The better way.** A way is better for a workshop exactly when its share by that way is ahead
  somewhere and behind nowhere. That comes with a warning exactly when the other way leaves the
  workshop short less often. The verdict is "no difference" only if the workshop's chances of the
  positions in its ranking, and its risk of going short, are all the same.
- **Rounding.** Only an impossible thing is written as 0.0% or "never", and only a certain one as
  100.0% or "always". On the one-page summary, any other chance is the nearest number in ten, or
  "under 1" or "over 9" if that would be 0 or 10. An average that isn't whole never ends in .00.
- **Top choice, and getting nothing.** In any order, a workshop gets its top choice by both ways or
  by neither, and the same goes for getting nothing. So the summary needs just one column for each.
- **The sheet.** If it's accepted, the kiln has the positions and workshops that its lines name.
  Each workshop has the need, the ranking, the "too tall for" list and the protection that its own
  lines give, with no name left out. No blank line comes between any of those lines and its
  `workshop:` line.

These things are only tested:

- **Reading lines and names.** Tests cover splitting the sheet into lines and numbering them,
  telling which are comments, tidying and matching names, accepting a good sheet, and naming the
  mistake in a bad one. That includes the rules for `#`, for decimal commas and for names that look
  the same. Random sheets of up to eight workshops have to read back as they were written. Smaller
  ones, with a line break added or removed, have to be refused or keep everyone's wishes. That
  doesn't hold for every sheet, as [Comments](#comments) explains.
- **The digits.** The value of a fraction is checked for every chance that can come up, and an
  average and its decimals for every value up to just past 2. A percentage is checked on samples.
- **The printed figures.** The report and the one-page summary have to print each count and verdict
  in the right row and column, and add up the totals that compare the two ways. Every printed figure
  is compared with a separate, plain model, on random villages of up to four workshops and on fixed
  ones of each size from five to eight, with protection and without.
- **The printed draw.** Tests check which turns are shown, their order within a round, and their
  wording. Every line is compared with the model, on random villages of up to eight workshops.
- **The command.** Tests check that good names after `--drawn` are accepted, and which mistake is
  reported for bad ones. They also cover the layout, the command line, the exit codes and the time
  that it takes.

The proofs don't rule out a crash. Indexes and arithmetic that aren't proved safe are checked at run
time, and so is the limit of one to eight workshops.
