# Notes

## Open questions about the spec
None.

## Rules that must always hold
1. The shop across the street never has a preview of a style while I have it.
2. Other buyers never see my replies, or learn who I am.
3. If my rival and I have waited alike, and I've had fewer first looks this season, I go first.
4. If I've just had to wait, I go ahead of the rival who had the first look, in that category.
5. Once my exclusive is confirmed, it stays so, and no rival of mine is offered the style.
6. A style in preview that suits my shop reaches me in the end, unless it's withdrawn or a rival has
   it exclusively.
7. A first look at a style that none of my rivals could have had never costs me the turn that I've
   waited for.
8. My feed has a style for just as long as my preview lasts, and never once it's withdrawn.
9. Each first look and each wait of mine is counted once.
10. A flood of one boutique's messages is stopped at 2,000 a day, and doesn't use up anyone else's.
11. A newly added admin can remove anyone else, and a removed person's tokens, password and unused
    invitations stop working at once.
12. Correcting a style changes nobody's standing, running preview, exclusive or messages, and only
    staff can do it.
13. We never confirm more than the run, and an order's price and quantities never change while it's
    confirmed.
14. No order is confirmed while a rival has the exclusive, nor a new exclusive while a rival's order
    is confirmed.
15. A buyer is shown nothing of the run, or of another boutique's orders.
16. A second look changes no standing, order or run, and only staff can give one.
17. A withdrawn style never returns to a feed.
18. If I have more recent waits in a category than my rival, I go first there, whatever was posted in
    the others.
19. A confirmed order is only declined by staff who say that it's confirmed.
20. No order is confirmed at a price other than the style's current one, unless staff name that price.

## Other rules
- A season is a calendar half-year in UTC, from January or from July.
- Rivals are "otherwise equal", or have "waited alike", if they have as many recent waits in the
  style's category.
- A boutique waits for a rival with a better claim, even while that rival is itself waiting for a
  third. That makes some waves smaller than they could be.
- A boutique that drops a category keeps its waits there, though its standing doesn't show them. They
  count again if it takes the category back before they're forgotten.
- A first look that clears no waits still counts as one. So it can put a boutique behind a rival with
  as many recent waits in a category (rule 3), but never behind one with fewer (rules 7 and 18).
- An *agreed* exclusive is a standing agreement that makes two named boutiques rivals for every style,
  and gives neither of them priority. A *confirmed* exclusive is for one style, and makes no new rivalry.
- When an edit makes rivals of two boutiques in a wave, the edited one leaves it at once. For an
  agreement, that's the named rival. If just one has the exclusive, the other leaves.
- A confirmed exclusive also ends a rival's current preview. That buyer may guess why, but isn't told.
- If two boutiques with exclusives on one style become rivals later, both keep them, and neither has
  a preview or can have another order of it confirmed.
- A boutique that leaves a wave early waits for a later one, and hasn't had its preview until then. Its
  first look still counts. A second look that's cut short is just lost, and staff may give another.
  But if it was the boutique's first preview, it waits for a later wave like any other.
- A wave runs its full time, even if everyone has left it. After an outage, the next wave starts
  when the server is back, and also gets its full time.
- Each wave is dealt from the boutiques as they are then, so a newcomer joins a style's later waves.
  A style whose waves have ended isn't dealt again, unless a second look starts one more.
- A second look is refused while a rival is previewing the style (rule 1) or has it exclusively (rule 5).
  One that starts a wave counts toward the limit on styles in preview.
- A second look doesn't go ahead of a waiting rival with a better claim (rules 3, 4 and 18). The one
  exception is for a boutique that has had the style, once its waves have ended. The rival is then dealt
  the wave after it. Between rivals with equal claims who both missed the waves, staff choose.
- A second look never moves the end of a wave. If the wave's time is up but the next hasn't been dealt,
  that's dealt first.
- A boutique keeps a preview that stops suiting it. To retire a boutique, empty its categories.
- A new style that suits no boutique is refused with 409, but a correction is accepted.
- Staff may correct a style's name, price, description and picture, even once it's withdrawn or its
  waves have ended. Feeds and conversations show that at once, and buyers aren't told.
- After a correction, the running wave keeps its holders and its end, and later waves go by the new
  price. First looks and waits stay as they were counted when the style was posted.
- A first look at a style that's later withdrawn still counts.
- A buyer isn't told which wave they're in, or when the style was posted.
- A buyer may open a conversation during their preview. Once the boutique has an order for the style,
  in any status, either side may open it at any time. It stays open, and shows the style's name but
  not its details. All of a boutique's buyers share its conversations and its orders.
- A buyer can't add to a conversation that has 1,000 messages, but staff can.
- An exclusive needs a conversation, and is refused with 409 if a rival already has one on the style,
  or else has a confirmed order for it. It may be confirmed on a withdrawn style, and so may an order.
- A run with no `units` at all gets 400. Only an explicit null lifts the limit.
- A confirmation whose `price` is null names no price. A decline whose `status` is null gets 400.
- The limit on a buyer's total goes by the price that they name.
- A style's sizes are matched exactly, and can't be corrected.
- An order keeps the style's details and price from its latest placing. Corrections, withdrawals,
  exclusives and edits to boutiques change no order, so boutiques that become rivals keep what they have.
- Orders and runs change no wave or standing. A sold-out style is still dealt, and still takes requests.
- Only a placing gives an order a new revision, or moves it in a list. One that was cancelled or
  declined may be placed again during the preview.
- No style, order, conversation or message is ever deleted.
- Customers' keys are compared without regard to case, surrounding spaces, or whether an accented
  letter was typed as one character or two. Only hashes are kept.
- Nobody may remove themselves, an equal or a later admin. Admins in data from before they had ranks
  are equal to each other, and below any who's added since. A login's `role` is higher for a later admin.
- An invitation works once, for seven days, and ends if whoever sent it is removed. For a
  forgotten password, remove the account and invite them again. The conversations stay.
- An unused invitation to staff in older data, whose sender wasn't recorded, ends as soon as any admin
  from that data is removed.
- Inviting a name that hasn't joined yet replaces its invitation, even one for another boutique.
