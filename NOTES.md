# Notes

## Open questions about the spec
None.

## Rules that must always hold
1. **Rivals stay apart.** The shop across the street never has a preview of a style while I have it.
2. **Buyers are private.** Other buyers never see my replies or my orders, or learn who I am. No buyer
   is shown anything of a run.
3. **The better claim goes first.** If I have more recent waits in a category than my rival, I go first
   there, whatever was posted in the others. So when I've just had to wait, I go ahead of the rival who
   had the first look. If we have as many, and I've had fewer first looks this season, I go first.
4. **Turns are counted truly.** Each first look and each wait of mine is counted once. A first look at
   a style that none of my rivals could have had never costs me the turn that I've waited for.
5. **Everyone is reached.** A style in preview that suits my shop reaches me in the end, unless it's
   withdrawn or a rival has it exclusively.
6. **A feed is exact.** My feed has a style for just as long as my preview lasts, and never again once
   it's withdrawn.
7. **An exclusive holds.** Once mine is confirmed, it stays so, and no rival of mine is offered the
   style or has an order for it confirmed. Nor is a new exclusive confirmed while a rival's order is.
8. **Corrections and second looks cost nobody anything.** Only staff make them, and they change no
   standing, order or run. Nor does a correction change a running preview, an exclusive or a message.
9. **A confirmed order is firm.** We never confirm more than the run, and an order's price and
   quantities never change while it's confirmed.
10. **Staff decide on what they saw.** No order is confirmed at a price other than the style's current
    one, unless staff name that price. A confirmed order is only declined by staff who say that it's
    confirmed.
11. **Floods are stopped.** One boutique's messages are stopped at 2,000 a day, and don't use up anyone
    else's.
12. **Leavers are shut out.** A newly added admin can remove anyone else, and a removed person's
    tokens, password and unused invitations stop working at once.

## Other rules

### Turns
- A season is a calendar half-year in UTC, from January or from July.
- A boutique waits for a rival with a better claim, even while that rival is itself waiting for a
  third. That makes some waves smaller than they could be.
- A boutique that drops a category keeps its waits there, though its standing doesn't show them. They
  count again if it takes the category back before they're forgotten.
- A first look still counts if it's cut short, or if the style is later withdrawn.

### Waves
- A new style that suits no boutique gets 409 `suits_nobody`, but a correction is accepted.
- Each wave is dealt from the boutiques and the price as they are then, so a newcomer joins a style's
  later waves. A style whose waves have ended isn't dealt again, unless a second look starts one more.
- A wave runs its full time, even if everyone has left it. After an outage, the next wave starts
  when the server is back, and also gets its full time.
- A boutique keeps a preview that stops suiting it. To retire a boutique, empty its categories.
- When an edit makes rivals of two boutiques in a wave, the edited one leaves it at once. For an
  agreement, that's the named rival. If just one has the exclusive, the other leaves.
- A boutique that leaves a wave early is listed in `cut_short`. If that was its first preview, even one
  that a second look gave it, it waits for a later wave, and hasn't had its preview until then. Any
  other preview that's cut short is just lost, and staff may give another second look.
- If a second look comes when a wave's time is up but the next hasn't been dealt, that's dealt first.
- Between rivals with equal claims who both missed the waves, staff choose who has a second look.
- Staff may correct a style even once it's withdrawn or its waves have ended. Feeds and conversations
  show that at once, and buyers aren't told.
- A buyer isn't told which wave they're in, or when the style was posted.

### Conversations and exclusives
- A buyer may open a conversation during their preview. Once the boutique has an order for the style,
  in any status, either side may open it at any time. It stays open, and shows the style's name but
  not its details. All of a boutique's buyers share its conversations and its orders.
- A buyer can't add to a conversation that has 1,000 messages, but staff can.
- An *agreed* exclusive is a standing agreement that makes two named boutiques rivals for every style,
  and gives neither of them priority. A *confirmed* exclusive is for one style, and makes no new rivalry.
- A confirmed exclusive needs a conversation. It ends a rival's current preview, and that buyer isn't
  told why.
- Boutiques that become rivals later keep their exclusives and their orders. If both have an exclusive
  on one style, neither has a preview or can have another order of it confirmed.
- An exclusive or an order may be confirmed on a withdrawn style.

### Orders
- A style's sizes are matched exactly.
- The limit on an order's total goes by the price that the buyer names.
- A confirmation whose `price` is null names no price. A decline whose `status` is null gets 400.
- A run with no `units` at all gets 400.
- A sold-out style is still dealt, and still takes requests.
- No style, order, conversation or message is ever deleted.

### Accounts
- A login's `role` is higher for a later admin.
- An invitation works once, for seven days. Inviting a name that hasn't joined yet replaces its
  invitation, even one for another boutique.
- For a forgotten password, remove the account and invite them again. The conversations stay.
