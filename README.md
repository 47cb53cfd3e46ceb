# Like for Like

This is a page for insurance brokers. A renewal can look cheaper than the expiring policy and still
pay much less after a flood. The page runs the same losses through both policies, and finds the
changes that make the renewal pay less, which it calls cuts, and the improvements that make it pay
more. You accept each cut or buy the cover back, and then print a report for the client.

It runs in the browser with no server. It's written in Stet, whose pages are experimental, and has
only been tried in Chromium.

    stet run --watch    # serves it at http://127.0.0.1:8080
    stet test           # runs the tests
    stet prove          # proves the claims
    stet release        # writes the site to site/dist

## A first comparison

The page opens on a made-up bakery. To enter a comparison of your own, follow these steps, and press
Save at the end of each form.

1. Press **New comparison**, and then **Add an item**. Name it Shop, with a full value of 500,000.
2. Give the expiring policy a yearly premium of 6,000. Add a coverage named Building, with a limit
   of 500,000, and tick Shop. Add a deductible named Standard, with an amount of 5,000.
3. Give the renewal a yearly premium of 5,000, and press **Start from a copy of the expiring
   terms**. Click the renewal's Standard, and change its amount to 25,000. Add a shared limit named
   Flood limit, with a limit of 100,000, and tick Flood.
4. Open **Changes**. The headline says "The renewal costs $1,000 less. After a flood that costs
   $500,000, it pays $395,000 less." The cuts are Flood limit, at −$395,000, and Standard, at
   −$20,000. Each comes with its terms, a chart of both payouts, sample losses and a worked example.
5. With Flood limit open, press **Price an option**, which drafts a limit of $500,000. Enter 400 as
   its price, save it, and tick **Restore Building**. That cut is now "Restored".
6. Click Standard, and press **Accept this cut**.
7. Open **Client report**. It says "The renewal costs $600 less. After a fire that costs $25,000, it
   pays $20,000 less." Add your advice, and press **Print**.

The **Losses** tab shows every peril against every item. There you can also try a loss of your own,
and add it to the report.

## Words used here

- An **item** is something that the client could lose, such as a building or a year's income.
- A **term** is a coverage, a shared limit, a deductible, an exclusion or a **clause**, which is for
  cash value or coinsurance. Each term lists the perils and items that it reaches.
- An **endorsement** deletes terms and adds others, and an **option** is one with a price. The
  renewal is read with the chosen options attached.
- **Counterparts** are an expiring coverage and a renewal coverage that stand for each other.
- **Twins** are coverages in force in one policy that list the very same perils and items, such as
  Building and Debris removal on one shop. One of them pays, and the others are **idle**.
- A coverage is **canceled** if it lists some damage that its items can suffer, and exclusions in
  force reach all of that. The limit of an idle twin or a canceled coverage is **unused**.

## What's proved, and what's only tested

The proofs are about the answers that the rules give. That each screen gives a rule the right
policies, items and options, and shows its answer, is only tested. So are reading the forms, and
that the page doesn't panic.

**A payout never exceeds the loss or any limit that applies,** for any policy and any loss. A
coverage's limit holds only what that coverage pays, and not what a narrower one does.

**Both policies always face identical losses,** and each payout comes from its own policy's terms.

**A loss is settled as "Settling a loss" says.** That covers which terms are in force and which of
them applies, the depreciation, the required limits, the penalty and each item's deductible. No loss
bears two deductibles that list the same perils and items. Nothing excluded or uncovered is paid,
and an item is paid all that its clauses and deductible leave, unless it or an earlier item has used
up one of its limits. A worked example's steps add up.

**A coverage with no counterpart is shown as removed or added, however small,** even if an option
takes it away. It's proved which coverages are counterparts, except where the order of entry breaks
a tie between twins of one name, and that they share a row in the table of pairs. A coverage is
Removed or Added there exactly when it has none, and is then a cut that isn't "Restored", or an
improvement. One that has a counterpart is never shown against "No such term", but that it's shown
against all of them is only tested. So are the labels other than Removed, Added and Unchanged, and
that a row has no unrelated coverage.

**In an exact copy, nothing is removed or added, and twins are Unchanged,** even if it's typed in
another order, as long as each coverage is on one of the client's items. That a copy has no other
cuts is only tested.

**A stricter clause, or a lower limit that was unused, is always a cut,** and the reverse is an
improvement. No other clause is called stricter, and no coinsurance counts as accepted at a higher
percentage than was accepted. What such a cut costs is only tested.

**The headline is never good news while a cut is left, or a loss in the report pays less.** Every
cut that's found is in the list to decide, and the headline gives the costliest one's example, if it
has one.

**The cuts' total is what one loss pays less.** It's proved how that loss is built, that the total
only shows when it's more than the headline's figure, and that the larger of the two is at least the
shortfall on every loss that it's chosen from. For the "Everything" column, that covers the first of
several perils that the terms and items treat alike. The others are only tested, as are which perils
a cut counts for, and which of equal losses is given.

**A loss of your own damages just the items that its peril can damage now,** by what you entered, up
to their value. That the examples spare the other items too is only tested, and so is that a loss
with no damage left is out of the report.

**An idle twin never pays.** It's also proved whether a coverage is canceled, and that its note
names an exclusion that reaches some of its damage. So is whether a coverage pays in place of a
larger one, and that its note names the largest.

**The client never pays for two options that are alternatives.** Choosing one drops its alternatives
and no others, and the premium adds just the chosen ones' prices. The rule is also checked whenever
a comparison is opened or saved. Which of two stays chosen on opening is only tested.

**Two terms of a policy are never mistaken for each other.** That their ids differ is checked
whenever a comparison is opened, saved or worked out, and it's proved that nothing is settled
without the check. That a valid file or edit passes is only tested.

**Everything else is only tested,** including the search for any other kind of cut, each cut's
example and the terms that it blames, the drafts, the notes on clauses, and when else an acceptance
lapses. Settlements are compared with a model that pays a dollar at a time. On generated policies,
every loss to one item that pays less must have a cut that names it, and every cell on the Losses
tab that pays less must have a cut for its peril. With clauses, only the first is checked, and only
for more than $1, which rounding can hide between two samples. The printout's styles are tested, but
its page breaks aren't.

## The rules

SPEC.md leaves these open, so they're this page's choices. Check them against the real wording.

### Entering and saving

- The browser keeps one comparison, and Save and Open keep others as files. Names and advice are
  kept as they're typed, a premium when you leave its field, and a form when you save it.
- Changes can be undone until the page is reloaded or another tab makes one.
- Depreciation is a whole percentage from 0 to 100, and coinsurance from 1 to 100. Forms and files
  refuse any other, and any term that repeats a peril or an item.
- A form refuses a coverage on a missing item, but a file with one opens, so that no work is lost.
  In a copy, a coverage on no item is shown as both Removed and Added.

### Settling a loss

A loss is one event, of one of ten perils, in whole dollars. Any part of a dollar is dropped from
depreciation, required limits and penalties. Yearly aggregate limits aren't modeled.

An exclusion beats every coverage. Where several coverages, coinsurance clauses or deductibles reach
the same damage, only one applies: the one with fewer perils, then fewer items, then the larger, and
then the first entered. So a narrow coverage pays in place of a broad one, and not on top of it, and
only the largest twin pays. Each item's covered damage then goes through four steps.

1. If any cash value clause reaches it, the item's depreciation comes off, once.
2. Coinsurance requires a coverage's limit to be its percentage of the value of all that coverage's
   items, damaged or not, each less its depreciation if a cash value clause reaches it for this
   peril. A limit that's a quarter short takes a quarter off what's left. Of all the coverages for
   that peril and item, the one with the smallest penalty is used.
3. A deductible is taken once for each loss. A percentage is of the full value of the damaged items
   that bear it, and a waiting period is that share of the same value, taken as a year's income. To
   find the larger of equally narrow deductibles, each is sized on all the damaged, covered items
   that it reaches and no narrower one does. If two share only some items, the smaller still applies
   to the rest of its own.
4. The limits apply last. Deductibles and limits are used up in the order of the client's items.

### Notes on the Policies tab

A term that's in force has each of these notes that applies, counting only damage that can happen.

- An idle twin pays nothing in the examples until it has an item of its own.
- A canceled coverage pays nothing in the examples. The note names the exclusion that reaches the
  most of its damage, or the first entered of equals.
- A coverage pays in place of a larger one. The note names the largest.
- A coinsurance clause brings a penalty, or a cash value clause reaches an item with no
  depreciation.

### Pairing coverages

Two coverages are counterparts if each answers for the same peril's damage to an item that can
suffer it, or if they list the very same perils and items. Names play no part, except for twins.

1. Twins never share a counterpart, though two can be in one "Regrouped" row if other coverages link
   theirs.
2. A twin pairs first with a namesake, which has its name, ignoring case, and an item in common.
   Where a name repeats, the largest pair first, one for one. A name is trusted even if the perils
   differ, so a twin can be shown as merged with others that its namesake answers for.
3. The twin that pays also pairs as any other coverage does, unless it has a namesake that lists the
   same. Otherwise a twin pairs with nothing but its namesake, so if it was also split, or took in
   another coverage, the other part is Added or Removed, whatever its name.
4. Any twin left over is Removed or Added, in the pairs, the changes and the report. That includes
   an idle one that was only renamed, or was folded into a larger coverage. Between equal twins with
   no namesake, the order of entry decides which one pairs.

### What counts as a cut

A change that makes no difference at the client's values isn't a cut, with three exceptions. Each is
one cut, even at $0, and its reverse is an improvement.

- A coverage is removed.
- An expiring coverage's unused limit is lower in its counterpart, which is a "Lower limit". The
  reverse goes by the renewal's coverage, so one that's newly canceled and has a higher limit is a
  "Higher limit", even beside the cut for the exclusion.
- A clause is stricter, as it brings cash value, or a higher percentage of coinsurance, to damage
  that can happen and that both policies cover. That's "Now at cash value" or "Stricter
  coinsurance", and the reverse is "No longer at cash value" or "Looser coinsurance". Each of two
  cash value clauses on the same damage is stricter, and an example names the first. Of two
  coinsurance clauses, only the one that applies counts.

A cut's row has all that its example pays less, so two cuts can each show the other's share. These
rules say which term is blamed.

- A coverage whose limit hasn't fallen isn't a cut for paying in place of a removed one. If its
  limit has fallen too, both cuts show the whole shortfall.
- If the twin that paid falls below another, the cut is listed under the one that now pays, even if
  that one's limit is unchanged.
- A penalty that has grown is only a "Lower limit" if a coverage's old limit would have kept it from
  growing. That cut has the penalty in its example, even where another coverage pays.
- Any other growth that makes a loss pay less is the clause's "Larger penalty", beside whatever else
  is cut, and the reverse is a "Smaller penalty". That can happen when a coverage is removed, or
  when several merge into one that's larger than each but smaller than their sum. A clause that's
  also stricter for other damage is one cut.
- Where less depreciation and a larger penalty cancel out, a sample that's left $1 short is a cut.
- If no one term is to blame, the cut is "Less when several items are hit", under the expiring
  coverage whose payout falls the most.

A narrowed or widened coverage is shown against its counterparts, with their limits, perils and
items, and so is any other that would have "No such term" against it. With coinsurance, a total loss
may show nothing, so the example is the smallest loss that shows the whole cut. Charts and samples
show where the payouts part and meet again. In the report, a term's name only wraps between words,
and its sum never breaks.

### Losses in the report

- A loss of your own that pays less is a "Less when several items are hit", unless the samples give
  a cut, not restored, for its peril and one of its damaged items. So it gets a row once that cut is
  restored, and loses it when you leave the loss out. Of several under one coverage, the costliest
  is the example.
- A cut's own example that still pays less with the options is listed in the same way, as what's
  left of that cut, unless another cut is for its peril and one of its items.
- A loss of your own spares any item that its peril can't damage now, and with no damage left it's
  out of the report. What you entered is kept, in case the item can suffer that peril again.

### Options and acceptances

- Two options are alternatives if they delete the same term, or each adds a coverage with the same
  name, ignoring case, and the very same perils and items. Only one can be chosen.
- A file with two chosen options that delete the same term is refused. If they only add the same
  coverage, the dearer stays chosen, or the first entered of equals. Among several, the dearest goes
  first, and an option is only dropped for one that stays.
- A coverage that an option takes away has its own row, and may also be given as what's left of the
  cut that the option was for. A stricter clause that an option brings has its own row, unless it
  replaces one of its kind.
- "Price an option" drafts an unused limit at its old amount, and any other high enough to undo its
  penalty. For a clause, it drafts the expiring clauses of that kind that the renewal lacks, or only
  deletes the clause if those wouldn't restore the cut.
- An option only partly restores a cut, even at $0, if it brings back just some of an unused limit,
  or has coinsurance that's lower than the quote's but still stricter.
- An acceptance lapses if the cut's example gets worse, or it spreads to other perils or items. Even
  at $0, it lapses if an unused limit ends lower or falls by more than was accepted, or a clause's
  percentage rises, or the clause becomes stricter for other perils or items.

### The headline and the cuts' total

The headline gives the example of the costliest cut that's left. If no cut has one, it says that the
renewal drops a coverage, or else lowers a limit, or else has a stricter clause, "though none of the
sample losses pays less".

A line under it, on Changes and in the report, says what the cuts come to in a single loss, with the
damage to each item. It only shows when that's more than the headline's figure. It isn't a cut, so
there's nothing to accept, restore or save.

- An accepted cut counts, a restored one doesn't, and a partly restored one counts for what's left.
- A cut counts for every peril on which it pays less, whichever its example names, but one that only
  your own loss shows counts just for that loss's peril.
- For each peril, an item has the largest of its damages in those cuts' examples. It's spared if
  it's in none of them, or the peril can't damage it.
- The line gives the peril that comes to the most, or the first of equals on the Losses tab. If a
  loss in that tab's "Everything" column falls shorter still, it gives that loss.
- The total needn't be the sum of the rows. A higher deductible adds nothing where the damage is
  over a lower limit anyway.

## Known limits

- **"No cuts were found" can miss a cut,** as the search only tries samples. A loss to just some of
  the items, or an uneven one, can pay less when that turns on which item bears a deductible or uses
  up a shared limit. Try it as a loss of your own, and add it to the report.
- **A cell on the Losses tab can understate,** even under "Everything", as it has only the worst of
  its samples. Try other sizes as losses of your own.
- **A loss of your own can fall shorter than the headline and the total say,** if a smaller cut
  already names its peril and one of its items. Point it out in your advice.
- **The total can be too low, or missing.** A cut that only your own loss shows is left out for
  other perils, so add that loss for each. A cut is also left out for a peril that can't damage its
  example's items, so try that loss yourself.
- **A waiting period on Everything comes off buildings too.** Tick only the income.
- **A sublimit that's entered as a coverage adds to the blanket limit,** and the pairs show a new
  one as a gain in limits. Enter it as a shared limit.
- **A deductible on Everything loses to a smaller one with every item ticked.** Enter both the same
  way.
- **The order of the items can change a payout,** and they can't be reordered. Enter first the item
  that should bear the deductible.
- **"25.000" is read as $25,** which can turn a cut into an improvement. Type 25,000 or 25k.
- **A premium that's never entered is $0,** and the report shows a saving. Enter both premiums.
- **A draft can leave some of its cut, or bring a worse one,** where deductibles overlap. Check its
  perils and items, and read the cuts again once it's chosen.
- **An option stays chosen and charged after an endorsement deletes the term that it replaces,** so
  the client can pay for nothing, or twice. Check the options whenever the quote changes.
- **An option that adds a higher limit without deleting the old one** shows the old coverage as
  Added, and as an improvement. Have the option delete it.
- **An acceptance can outlive a change that's worse for most losses,** if the example is no worse.
  Reopen a cut when its term changes.
- **A canceled twin's first note still says that another coverage pays.** Go by its second.
- **A long schedule is slow.** With 100 items, Changes takes about 2 to 8 seconds to open, and
  Losses 7 to 18. It's slowest where two equally narrow deductibles overlap.

## The code

site/src/rules has the rules, with no state or views. Read its files in this order.

1. `terms` and `policy` say what a policy is made of. `precedence`, `twins`, `canceled` and
   `displacing` say which coverage pays, and `notes` words the notes.
2. A `loss` is settled in three stages: `assessment`, which uses `clauses`, then `deductibles`, and
   then `settlement`. A `trial` runs one loss through both policies.
3. `counterparts` and `pairing` pair the coverages.
4. `cuts` runs the search. It lists the `suspects`, each with a reason from `causes`, and tries
   `probes` on the `stakes` that each one governs, before a last `sweep`. They draw on `stricter`,
   `falls`, `samples` and `alike`. `survey` fills the Losses tab.
5. `comparison` has what's saved. `report_losses` and `review` follow each cut through the
   decisions, `story` and `restoring` tell it and draft its option, and `headline` and `together`
   sum up.

site/src/desk.stet has the state, and site/src/views the screens. Tests sit beside the file that
they're about. They share their data in rules/fixtures.tests, and their steps in each folder's
helpers.tests.

The page uses Stet's look, data_table, undo, tabs, dialog, menus, toasts, tooltips, shortcuts,
MultiSelect, uploads and icons. MultiSelect was left for perils and items, which are checkboxes,
since there are few and it helps to see those that aren't chosen. The chart is plain SVG, as there's
no part for one.
