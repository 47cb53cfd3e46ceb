# Reviews

Findings that are marked "Fixed" no longer happen. The rest are still open.

## 2027-01-09, at 7e28ebf

### What was tried

- 600 generated comparisons on the built page in Chromium, with values up to $10,000,000,000. Their
  payouts matched a separate model, which chooses deductibles item by item as the page does (see bug
  1). The cuts' total kept the ticket's three rules in all of them, and nothing panicked.
- 8,000 more through the rules, with every "Price an option" draft chosen, and the "Everything"
  column checked against 300 sizes of loss.
- Changing earlier entries, two tabs, full storage, Ctrl+Z in a form, a file cut short, and
  replacing a comparison and getting it back by Open and by Undo. No work was lost without warning.
- The report's print styles in dark mode, but not its page breaks.
- Long schedules. With 30 items a tab opens in about 2 s or less. With 100, Changes takes 7 to 11 s,
  and Losses 19 s.

Unless a case says otherwise, it has the ticket's client: Shop $1,000,000, Stock $400,000 and Income
$700,000, each with its own coverage at full value. A term is for any peril and for Everything.

### Bugs, worst first

**1. Of a flat and a percentage deductible on the same items, the smaller can be taken, or both.
That can hide a cut.** Fixed.

- Input: both policies have a $25,000 deductible, and the renewal adds a second, of 2% of value. Try
  a fire that does $100,000 of damage to each item.
- Right: README.md says that of two such deductibles only the larger applies, and that a percentage
  is of the full value of the damaged items. 2% of $2,100,000 is $42,000, so the renewal pays
  $258,000 against $275,000. That's a cut of $17,000, which the page does find if the renewal has
  only the 2%.
- Seen: "No cuts were found." The renewal takes $25,000 and "pays the same", and the Losses tab's
  "Everything" cell says "same".
- The other way: the expiring policy has only the 2%, and the renewal has that and $15,000. A fire
  does $100,000 each to the Shop and Stock. The larger is the 2%, at $28,000, but the renewal takes
  $35,000, which is some of each. With $100,000 to Income too, it takes $35,000 in place of $42,000,
  so adding a deductible makes it pay "$7,000 more".

**2. A loss that can no longer happen stays in the report, and becomes a cut and the headline.**
Fixed.

- Input: the renewal excludes flood on Stock. Add a loss of your own to the report: a flood, with
  $100,000 to Stock. Then edit Stock so that it can be lost only to fire and theft.
- Right: "No cuts were found." Flood can't damage Stock now, and README.md says that a change which
  makes no difference for this client isn't a cut. The form wouldn't take that loss any more.
- Seen: Changes and the client report say "After a flood that costs $100,000, it pays $100,000
  less", with no warning. There's a cut to decide, "Contents: Less when several items are hit",
  for this one item, with "No such term" on both sides. Meanwhile the Losses tab says "same" for
  flood on Everything, and that flood can't damage Stock.

**3. The cuts' total leaves out a cut that your own loss shows, for every peril but that loss's.**

- Input: both policies have a 2% deductible, and one of $0 on Income. Only the expiring policy has
  one of $20,000 on the Shop, and only the renewal excludes earthquake on Income. Add a flood to the
  report, with $1,000 to the Shop and $60,000 to Stock. It's listed as a cut of $19,000.
- Right: "Together, the cuts come to $719,000 in an earthquake that costs $761,000." That damage
  pays $19,000 less in an earthquake too, and the ticket says "A cut counts for every peril on which
  it pays less, whichever its example names." README.md calls this the page's choice, but the ticket
  had settled it.
- Seen: no line, under a headline of $700,000. Enter the same damage as an earthquake, and the line
  appears.

### For the owner to decide

README.md or a claim allows each of these, but each could mislead a client. All were seen.

- **"No cuts were found" when a loss to two of the three items pays $28,000 less.** Both policies
  have Contents at $240,000 and a 4% deductible. The renewal adds one of $2,500 on Stock, which is
  listed only as an improvement. The loss is a fire that destroys Stock and Income. Should the
  search try pairs of items?
- **The report can show a larger shortfall than the headline or the total.** In that case, also
  lower Earnings to $671,900, and add a fire with $400,000 to Stock and $600,000 to Income. It pays
  $28,000 less, under a headline of $100 and a total of $12,100. Should it count?
- **A waiting period comes off buildings too.** The form starts on Everything. Left so, 72 hours
  takes $8,219 off a fire to the Shop alone, and the page calls it "72 hours of income". Should the
  form ask which item is income?
- **A sublimit that's entered as a coverage adds to the blanket limit.** With $1,000,000 on the Shop
  and Stock together, and $100,000 on Stock, losing both pays $1,100,000. The note beside it says
  "in place of Blanket, and not on top of it". Should it point to shared limits?
- **A draft can make the renewal worse.** Both policies have a $25,000 deductible, and only the
  expiring one has 5% for flood. The cut is $5,000. Its draft, "Restore Flood", puts 5% on every
  peril. Once that's chosen, the row says "Restored" and there's a new cut of $80,000.
- **The total can miss a cut whose example the peril can't damage.** The Shop can be lost only to
  fire, and Stock only to flood. Their one coverage falls from $1,000,000 to $300,000. The renewal
  also excludes flood on Income, and newly covers a $200,000 van. A flood to Stock and Income is
  $800,000 short, but there's no line under the headline's $700,000. Should the cut get an example
  for that peril?
- **An "Everything" cell can understate.** Both policies have Contents at $200,000, and $1,000,000
  shared by the Shop and Stock. The renewal adds 80% coinsurance on Stock. The cell says −$60K, but
  a fire that takes half of everything pays $75,000 less.
- **The order of the items changes a payout, and they can't be reordered.** Both policies have
  Building at $600,000, and the deductible rises from $5,000 to $50,000. A total loss pays the same
  if the Shop is listed first, and $45,000 less if it's last.

## 2027-01-09, at 8ebff5c

This looked where the review above didn't. The code is the same, so that review's bugs still stand.
The cases have the same client, and all were seen on the built page in Chromium.

### What was tried

- The report printed to PDF, with up to 60 items, on Letter and A4, and from a phone's width. Apart
  from bug 1, the pages that were looked at broke cleanly and lost no row.
- 2,100 generated renewals, each a few edits from the expiring policy, and some with an option. Each
  cut's label and status were checked against the terms and the example that the report prints.
- 1,500 "Price an option" drafts, saved through the form and chosen. 29 didn't restore their cut. In
  those that were read, a second term was behind what was left, and the row wasn't called restored.
- Revising a quote after an option was chosen or a cut accepted.
- Double clicks, Escape and Enter in a form's menus, Undo while typing, mistyped sums, odd client
  names through Save and Open, a coverage on a missing item, and unreadable storage.
- 30 items with coinsurance, cash value and a deductible for each of several perils. Every step took
  under a second. Nothing panicked in any of these trials.

### Bugs, worst first

**1. When many coverages merge into a blanket, the report's "Coverages, side by side" can hardly be
read.** Fixed.

- Input: 12 items of $500,000, named "Location 1 building", "Location 1 contents", "Location 1
  income" and so on to Location 4. The expiring policy has a coverage at full value for each, named
  as its item is. The renewal has one, "Blanket", of $2,000,000 on all 12. Open the client report in
  a window 1,300 pixels wide, and print it on Letter.
- Right: names and limits that a client can read, as they are with three items. SPEC.md asks for
  regrouped coverages to be paired, and for a comparison to print.
- Seen: on screen, the expiring names run down the page a letter or two to a line. On paper they
  have two or three, so the one row fills two pages, and its heading is left on the page before.
  With 18 items the printed limits break too, as "$500,00" over "0", and the report takes 9 pages.

**2. A narrowed coverage is shown as if the renewal didn't have it.** Fixed.

- Input: the renewal's Building is for every peril but flood. Nothing else changes.
- Right: README.md says that each cut comes with the terms behind it. Here those are the two Building
  coverages, and the renewal's is $1,000,000 for "Any peril but flood".
- Seen: on Changes, "Coverage narrowed" has Building under Expiring and "No such term" under Renewal,
  just as a removed coverage does. So does the report's worked example, though the same report pairs
  the two Buildings. With wind and theft left out too, the cut names only wind.

### For the owner to decide

README.md allows each of these, or is silent, but each could mislead a client.

- **The client can pay for an option that does nothing, or twice for the same one.** The deductible
  rises from $5,000 to $25,000. Choose its draft at $900. Then add an endorsement to the renewal
  that changes the deductible to $20,000. The option stays chosen and charged, and still says
  'Deletes “Deductible”', but changes no payout. Changes says "No option has been priced for this."
  Choose a new draft at $700, and the report bills both. Should an option be flagged once the term
  that it replaces is gone?
- **A coverage that an exclusion cancels gets no warning, so its cut is missed.** Both policies have
  a flood exclusion, and a Flood coverage on the Shop and Stock that falls from $500,000 to $100,000.
  The report says "No cuts were found", above "Lower limit, −$400,000". Should the Policies tab say
  that this coverage never pays, as it does of a twin? Fixed.
- **A period typed for a comma turns a cut into an improvement.** Enter the renewal's deductible as
  "25.000", against $5,000. It's saved as $25, and the headline is "No cuts were found." Should it be
  refused, as "12,50" is?
- **An acceptance outlives a change that's much worse for most losses.** A $5,000 deductible becomes
  2%. Accept that, and then change it to a flat $40,000. It stays "Accepted", since the example goes
  from $37,000 less to $35,000. But a fire to Stock alone goes from $3,000 less to $35,000.
- **"Change in limits" shows a new sublimit as a gain.** The renewal adds a $50,000 coverage for
  theft of Stock. That's a cut of $350,000, and the same report pairs it as "Split, +$50,000".
- **An option that adds a higher limit, without deleting the old, invents an improvement.** Earnings
  falls to $470,000, and a chosen option adds Earnings at $700,000. The report then lists the cut
  $470,000 coverage as "Added, +$470,000", and under "Where it pays more".
- **A deductible on Everything loses to a smaller one that has every item ticked.** Both policies
  have $1,000 on the Shop, Stock and Income, and the renewal adds $25,000 on Everything. The page
  says "No cuts were found." Both are on the same three items, so should the larger apply?
- **A premium that was never entered is reported as a saving.** With an expiring premium of $10,000,
  start the renewal from a copy, and leave its premium alone. The report opens "The renewal costs
  $10,000 less", with no warning.
