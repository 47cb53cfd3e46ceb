# Like for Like

A page for insurance brokers. It compares a renewal with the expiring policy by running the same
losses through both, and so finds the cuts that hide in deductibles and shared limits. It runs in
the browser with no server, and opens on a made-up bakery whose renewal costs $4,500 less and pays
$500,000 less after a flood.

It's written in Stet, whose pages are experimental, and has only been tried in Chromium.

    stet run --watch    # serves it at http://127.0.0.1:8080
    stet test           # runs the tests
    stet prove          # proves the claims
    stet release        # writes the site to site/dist

## Using it

1. **Policies.** List what the client could lose. Then enter each policy's coverages, shared limits,
   deductibles, exclusions, cash value and coinsurance clauses and endorsements, and any options
   that the insurer has priced. A renewal can start as a copy of the expiring policy.
2. **Changes.** Each cut comes with the terms behind it, a chart of both payouts, sample losses and
   a worked example. Accept it, or choose an option that restores it. If there's none, "Price an
   option" drafts one. Check a draft against the terms: where deductibles overlap, it may leave some
   of the cut. The coverages are paired underneath, however they've been regrouped.
3. **Losses.** See every peril against every item, or try a loss of your own and add it to the
   report.
4. **Client report.** Add your advice, and print.

The browser keeps one comparison, and Save and Open keep others as files. Names and advice are kept
as they're typed, a premium when you leave its field, and a form when you save it. Changes can be
undone until the page is reloaded or another tab makes one. A file with a coverage on a missing item
opens as it is, so that no work is lost.

## How it reads a policy

The brief leaves these open, so they're this page's choices. Check them against the real wording.

- A loss is one event, of one of ten perils, in whole dollars. Yearly aggregate limits aren't
  modeled.
- An exclusion beats every coverage. Where two coverages or two deductibles reach the same damage,
  only the one with fewer perils applies, then the one with fewer items, and then the larger.
- So a narrow coverage pays in place of a broad one, and not on top of it. Beside each coverage that
  pays in place of a larger one, for damage that an item can suffer, the Policies tab says so and
  names the largest. The renewal is read with the chosen options attached.
- Equally narrow deductibles are each sized for the whole loss: on the value of all the damaged,
  covered items that it reaches and no narrower one does. The larger applies, or the first entered
  of equals. If two share only some items, the smaller still applies to the rest of its own.
- A deductible is taken once for each loss, before any limit. A percentage is of the full value of
  the damaged items that bear it, and a waiting period is that share of a year's income.
- Deductibles and limits are used up in the order that the client's items are listed.
- An endorsement deletes terms and adds others. An option is an endorsement with a price.
- Two options are alternatives if they delete the same term, or if each adds a coverage with the
  same name, ignoring case, and the very same perils and items. Only one of them can be chosen.
- A comparison that was saved with two chosen options that add the same coverage still opens. Only
  the dearer stays chosen, or the first entered if they cost the same. Among several, the dearest
  goes first, and an option is only dropped for one that stays.
- Two coverages are counterparts if each answers for the same peril's damage to the same item, or
  if they list the very same perils and items. A peril that can't damage the item doesn't count.
  Names play no part, except for twins.
- A narrowed or widened coverage is shown against its counterparts, each with its limit, perils and
  items, on Changes and in the report. So is any other that would have "No such term" against it.
- A coverage that a chosen option takes away has its own row in the list of changes. It may also be
  given as what's left of the cut that the option was for.
- A coverage whose limit hasn't fallen isn't a cut just because it pays in place of a removed one.
  That shortfall belongs to the removal.
- If a loss pays less and no one term is to blame, the cut is "Less when several items are hit".
  It's listed under the expiring coverage whose payout falls the most.
- A loss that you add to the report is such a cut if the renewal pays less on it, unless the samples
  already give a cut, not restored, for its peril and one of its damaged items. That loss is the
  example, or the costliest of several under one coverage. The cut goes when you leave the loss out.
  If the loss outlasts a sample's cut that an option restores, it then gets a row of its own.
- A loss of your own spares any item that its peril can't damage now, and with no damage left it's
  out of the report. What you entered is kept, so it's back if the item can suffer that peril again.
- If a cut's own example still pays less with the options, and no other cut is for its peril and
  one of its items, that's listed in the same way, as what's left of the cut.
- A change that makes no difference at the client's values isn't a cut, unless it removes a
  coverage, lowers the limit of a canceled coverage or a twin that doesn't pay, or makes a clause
  stricter.
- An acceptance lapses if the cut's example gets worse, or it spreads to other perils or items.

### The cuts together

One line under the headline, on Changes and in the client report, says what the cuts come to in a
single loss, with the damage to each item under it. It isn't a cut, so there's nothing to accept or
restore, and nothing is saved for it.

- The cuts are taken peril by peril, and the line gives the peril for which they come to the most,
  or the first of equals on the Losses tab. A cut counts for every peril on which it pays less,
  whichever its example names.
- The damage is that of those cuts' examples. An item that's in none of them is spared.
- It goes by the renewal with its chosen options. An accepted cut counts, a restored one doesn't,
  and a partly restored one counts for what's left of it.
- If a loss in the Losses tab's "Everything" column falls shorter still, the line gives that loss.
- The line only shows when its total is more than the headline's figure.

These finer points are this page's choices.

- An item that's in several examples has the largest of their damages, and not their sum.
- An item is also spared if the peril can't damage it, even though it's in an example.
- The total is what that one loss pays less, so it needn't be the sum of the rows. A higher
  deductible adds nothing where the damage is over a lower limit anyway.
- A cut that only a loss of your own shows counts just for the peril that you gave that loss.

### Cash value and coinsurance

An item's depreciation is a whole percentage from 0 to 100, and a coinsurance clause's is from 1 to
100. Forms and files refuse any other. Each item's covered damage goes through three steps, and any
part of a dollar is dropped from depreciation, required limits and penalties.

1. If any cash value clause reaches it, the item's depreciation comes off, once.
2. Of the coinsurance clauses that reach it, the narrowest applies, then the highest. A coverage's
   required limit is that percentage of the value of all its items, damaged or not, each less its
   depreciation if a cash value clause reaches it for this peril. A limit that's a quarter short
   takes a quarter off what's left. Of all the coverages for that peril and item, the one with the
   smallest penalty is used.
3. Deductibles and limits follow, on what's left. A percentage deductible is still of full value.

The Policies tab warns beside a coinsurance clause that brings a penalty, and beside a cash value
clause that reaches an item with no depreciation.

- A renewal's clause is stricter if it brings cash value, or a higher percentage of coinsurance, to
  damage that an item can suffer and both policies cover. That's one cut, "Now at cash value" or
  "Stricter coinsurance", even at $0. The reverse is an improvement.
- A coinsurance clause that's no stricter is a cut, "Larger penalty", if its penalty has grown and a
  loss pays less. Where that's because a limit fell, there's only the "Lower limit".
- With coinsurance a total loss may show nothing, so the example is the smallest loss that shows the
  whole cut. Charts and samples show where the payouts part and meet again.
- An acceptance also lapses if the clause's percentage rises.
- "Price an option" drafts the expiring policy's clauses of that kind in its place, or only deletes
  it if they wouldn't restore the cut.
- If only such cuts are left, and none has an example, the headline ends "It has a stricter clause,
  though none of the sample losses pays less." A removed coverage or a lower limit is told first.

These finer points are this page's choices.

- Each of two cash value clauses on the same damage is stricter, since deleting one would leave the
  other. An example names the first. Of two coinsurance clauses, only the one that applies counts.
- A warning goes by the terms in force, and leaves out a peril that can't damage the item.
- A penalty has grown "because a limit fell" if a coverage has a counterpart with a higher limit,
  and with that limit the penalty would be no larger than it was. That "Lower limit" has the penalty
  in its example, even where another coverage pays, and its draft is high enough to undo it.
- Any other growth is a "Larger penalty", beside whatever else is cut. So it is when a coverage is
  removed, or when coverages merge into one that's larger than each but smaller than their sum.
- A clause that's stricter for some damage and takes a larger penalty from other damage is one cut.
- As with any cut, a row has all that its example pays less. So two clauses on the same damage can
  each show the other's share too.
- Where less depreciation and a larger penalty cancel out, dropped parts of a dollar can leave a
  loss $1 short. That's a cut if a sample shows it.
- A draft leaves out the expiring clauses that the renewal still has. An option whose coinsurance is
  lower than the quoted one, but still stricter, only partly restores the cut, even at $0.
- A stricter clause that an option brings has its own row, unless it replaces one of its kind.
- An acceptance also lapses if the clause becomes stricter for other perils or items, even at $0.
- The improvements are "No longer at cash value", "Looser coinsurance" and "Smaller penalty".

### Twins

Coverages in force in one policy are twins if they list the very same perils and items, such as
Building and Debris removal on one shop. Only the largest pays, or the first entered of equal ones.
The Policies tab says beside each other twin that it pays nothing in the examples until it has an
item of its own. The renewal's twins are counted with the chosen options attached.

The entries can't always settle which coverage became which, so twins follow a simple rule.

1. Twins never share a counterpart.
2. A twin pairs first with a coverage of the other policy that has its name, ignoring case, and an
   item in common. Where a name repeats, the largest pair first, one for one.
3. The twin that pays also pairs as any other coverage does, if it has no namesake, or one whose
   perils or items differ from its own.
4. Any twin left over is Removed or Added, in the pairs, the list of changes and the client's
   report.

If an expiring twin that doesn't pay has a counterpart with a lower limit, that's one cut, "Lower
limit", even at $0. The reverse is an improvement, "Higher limit".

- "Price an option" drafts the old limit, and an option with less than that only partly restores it.
- An acceptance lapses if the limit falls further: to less than was accepted, or by more.
- If only such cuts are left, and none has an example, the headline ends "It lowers a limit, though
  none of the sample losses pays less."

The rule for pairing twins has its limits.

- A twin that doesn't pay is shown as Removed, and another as Added, if it was only renamed. It's
  also Removed if it was really folded into a larger coverage. Between equal twins with no namesake,
  the order of entry decides which one pairs.
- A name is trusted. A twin pairs with its namesake even if their perils differ, and can then be
  shown as merged with others that the namesake answers for.
- A twin pairs with nothing but its namesake if it doesn't pay, or if the two list the same. So if
  it was also split, or took in another coverage, the other part is shown as Added or Removed, even
  if that has the same name too.
- Two twins can still be in one "Regrouped" row, if other coverages link their two counterparts.
- If a twin pays in place of a removed one and its own limit has fallen too, both cuts show the
  whole shortfall.
- If the twin that paid is kept but falls below another, the cut is listed under the one that now
  pays, even if that one's limit is unchanged.

### Canceled coverages

A coverage is canceled if exclusions in force reach all the damage that it lists and its items can
suffer. The Policies tab says beside it that it pays nothing in the examples, and names an
exclusion. The renewal is read with the chosen options attached.

If a canceled expiring coverage has a counterpart with a lower limit, that's one cut, "Lower limit",
even at $0. The reverse is an improvement. Its draft, acceptance and headline go as for a twin that
doesn't pay.

These finer points are this page's choices.

- Of several exclusions, the note names the one that reaches the most of that damage, or the first
  entered of equals.
- A coverage that lists no damage that its items can suffer isn't canceled, as no exclusion is to
  blame.
- The reverse goes by the renewal's coverage. So one that's canceled and has a higher limit is a
  "Higher limit" of $0, even beside the cut for a new exclusion.

## The rules that it keeps

The proofs are about the answers that the rules give. That each screen gives a rule the right
policies, items and options, and shows its answer, is only tested. So is reading what's typed in a
form, and that the page doesn't panic. REVIEWS.md has the known bugs.

**A payout never exceeds the loss or any limit that applies.** This is proved for any policy and any
loss: for each item, for each coverage's limit and for each shared limit. A coverage's limit holds
only what that coverage pays, so what a narrower one pays doesn't count against it.

**A loss is settled as "How it reads a policy" describes.** It's proved:

- Which terms the endorsements and the chosen options leave in force.
- Which of two overlapping coverages or coinsurance clauses applies, and that only one of some twins
  pays.
- Whether a coverage pays in place of a larger one, and that the one that's named is the largest.
- Whether a coverage is canceled, and that the exclusion that's named reaches some of its damage.
- How much the depreciation, each required limit and the penalty are, and that there's no penalty
  where a coverage has its required limit.
- Which deductible each item bears, sized for the whole loss, how much it is, and that it's taken
  once. No loss bears two deductibles that list the same perils and items.
- That nothing excluded or uncovered is paid.
- That an item is paid its covered damage less its depreciation, penalty and deductible. It's never
  paid more, and only less if it or an earlier item has used up one of its limits.
- That a worked example's steps add up.

A waiting period is proved to be a share of the value of the damaged items that it applies to,
whether or not they're income. So enter it for the income alone.

**Both policies always face identical losses.** It's proved that two payouts that are compared are
for the very same damage, and that each is worked out from its own policy's terms.

**The headline is never good news while a cut is left, or a loss in the report pays less** under the
renewal with its chosen options. This is proved, for your own losses and for every cut's example.
It's also proved that every cut that's found is in the list to decide, and that the headline gives
the example of the costliest, if that has one. It needn't be the worst loss in the report.

**No loss in the report damages an item that its peril can't damage.** It's proved that a loss of
your own damages just the items that its peril can damage now, by what you entered, up to their
value. For the examples of cuts and improvements it's only tested, and so is that a loss with no
damage left is out of the report.

**The cuts' total is what the expiring policy pays on one loss, less what the renewal pays.** That's
proved, and so are these:

- The total is only given when it's more than the headline's figure.
- Its loss is either the one that's built from the cuts' examples for a peril, or one from the
  "Everything" column.
- A loss that's built from the examples gives each item the largest of its damages in them, and
  spares an item that the peril can't damage.
- The larger of the headline's figure and the total is never less than the shortfall on any of those
  losses.

Which perils a cut counts for is only tested, and so is which of equal losses is given. The last
proof covers the first of several perils that the terms and the items treat alike. The others'
"Everything" cells are only tested.

**A coverage with no counterpart is shown as removed or added, however small,** even beside a larger
one on the same items, and even if it's an option that takes it away. It's proved:

- Which coverages are counterparts, by the rules above, twins included. Only the last tie-break
  between namesakes, by order of entry, is left open.
- That counterparts both cover a loss that can happen, unless they share a name or list the same
  perils and items.
- That counterparts share a row of the pairs, and that a coverage is Removed or Added there exactly
  when it has none.
- That a removed coverage has a row of its own in the list of changes, which isn't "Restored", and
  that an added one is in the list of improvements.
- That a change never shows a coverage that has a counterpart against "No such term". That a
  narrowed or widened one is shown against all of its counterparts is only tested.
- That a lower limit on an expiring coverage that's canceled, or is a twin that doesn't pay, is a
  cut, and the reverse an improvement.

Every label but Removed, Added and Unchanged is only tested, and so is that a merged, split or
regrouped row has no unrelated coverage in it.

**A stricter clause is always listed as a cut, however little it costs today.** It's proved that a
clause is found to be stricter exactly when it is, and that the reverse is an improvement. It's also
proved that no coinsurance counts as accepted at a higher percentage than was accepted. What the cut
costs is only tested, and so is whether a penalty is put down to a clause or a limit.

**When the renewal is an exact copy, nothing is removed or added, and twins are Unchanged.** This is
proved of the pairs, even for a copy that's typed in again in another order, as long as each
coverage is on one of the client's items. The forms check that, but opening a file doesn't, and a
coverage on no item is shown as both Removed and Added. That a copy has no other cuts is only
tested.

**The client never pays for two options that are alternatives.** It's proved which options are
alternatives, that choosing one drops its alternatives and no others, and that the premium adds just
the chosen ones' prices. The rule is also checked whenever a comparison is opened or saved. Which of
two stays chosen on opening is only tested.

**Two terms of a policy are never mistaken for each other.** That their ids differ is checked
whenever a comparison is opened, saved or worked out, and it's proved that nothing is settled
without the check. A file or an edit is also refused if a term repeats a peril or an item, and so is
a file in which two chosen options delete the same term. That a valid file or edit passes is only
tested.

Everything else is only tested. That includes the search for any other kind of cut, each cut's
example and the terms that it names, the drafts, the warnings beside clauses, and when else an
acceptance lapses. Settlements are also compared with a model that pays a dollar at a time. The
printout's styles are tested, and so is that a term's name only wraps between words and its sum
never breaks, however many items it lists. Page breaks aren't tested.

**The search tries sample losses, so it can miss a cut.** "No cuts were found" isn't a proof that no
loss pays less, and a cell on the Losses tab has only the worst of its samples. A loss to just some
of the items, or one that's uneven among them, can pay less with no cut listed, when that turns on
which item bears a deductible or uses up a shared limit. "Try a loss of your own" settles any such
loss, and adding it to the report makes it a cut.

On generated policies, the tests check that every loss to a single item that pays less has a cut
that names it, and that whenever a cell on the Losses tab pays less, some cut names its peril. With
clauses they check only the first, and only for a loss that pays over $1 less, as rounding can hide
$1 between two samples.

## The code

site/src/rules has the rules, with no state or views. Read terms, clauses, settlement and trial
first, and then counterparts, pairing, samples, stricter, drops, probes, sweep, cuts, report_losses,
review, headline and together. site/src/desk.stet has the state, and site/src/views the screens.

It uses Stet's look, data_table, undo, tabs, dialog, menus, toasts, tooltips, shortcuts,
MultiSelect, uploads and icons. MultiSelect was left for perils and items, which are checkboxes,
since there are few and it helps to see those that aren't chosen. The chart is plain SVG, as there's
no part for one.