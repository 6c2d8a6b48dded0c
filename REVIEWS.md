# Reviews

## 2027-01-09, at 5fc7839

**No bug found.**

### What I tried
- **On the built server:** a stranger and a buyer on every staff route, another boutique's cursors,
  repeated writes, odd sizes, names, ids and JSON, replaced and withdrawn invitations, a new admin,
  40 races for the last of a run, and a kill and restart.
- **Its files:** a journal that's cut short or altered is refused, and so is a second server. A linked
  folder opens. If the folder is replaced while it's in use, writes get 503.
- **At the limits:** 1,000 boutiques apart, in pairs, all in one street and all sharing customers,
  lists of 5,000 customers, and a feed of 1,000 of the longest styles. Nothing failed. The closest was
  posting to 1,000 mutual rivals, which took up to 174 ms, where a request may use 250 ms of CPU.
- **On a simulated clock:** second looks against newcomers, edits, a withdrawal and an outage, and
  orders against exclusives. I didn't try older data, or wait for a wave to end on the built server.

### For the owner to decide
Each of these follows README.md or NOTES.md, but could hurt someone. I saw them all.

1. **A boutique that missed every wave can't be given the style.** Brera is waiting, and its category is
   mistyped as `coat` when wave 1 ends, so the waves stop. Once that's mended, its second look gets
   `not_had_yet`. So does a boutique that's added after the waves. The only ways in are to post the
   style again, or to give some other boutique a second look, after which the waves go on.
2. **An exclusive and a rival's confirmed order can both stand.** Como has the exclusive and Dora a
   confirmed order. Then Dora's address is corrected to Como's street. Both keep what they have, and
   the edit's answer doesn't warn staff.
3. **A second look can be refused for a rival who would lose nothing** (the open question in NOTES.md).
   In wave 2, add Dora beside Como. Como's second look gets `rival_is_waiting`, though it would end
   with wave 2, and Dora can't be dealt to before wave 3 either way.
4. **A second look can outlast a rival's first preview.** In wave 2, Alba has its first preview and Como
   a second look. An edit to Alba makes them rivals. Alba leaves and waits for wave 3, and Como stays.
5. **A second look can be too short to use.** One that's given in a wave's last minute gets 200, and
   lasts that minute. Staff have to notice `wave_ends`, and give another.
6. **A corrected name reaches buyers who can no longer see the style.** Rename a withdrawn style to
   "Loden for Alba", and Brera reads that in its list of conversations.
7. **One placeholder can make two boutiques rivals.** A list of just `n/a` makes its boutique the rival
   of one whose 5,000 customers include `N/A`.
8. **Staff can't tell a withdrawn style from one whose waves have ended,** except by asking for a second
   look. If it wasn't withdrawn, asking puts it back in that buyer's feed.

## 2027-01-09, at 4b1bf6b

**No bug found.** This review looked where the one above didn't, all on the built server.

### What I tried
- **Older data,** written by builds of 1f09bd4, 996ebb0, 9f2e49f and 2587876, opened directly and through
  each in turn. Feeds, standings, messages, orders, tokens, invitations and a retried write carried over.
  Waves that ran out before the upgrade were dealt after it, and took second looks. An older build
  refuses data that it would lose part of.
- **The real clock:** 1,000 one-hour styles among 500 pairs of rivals all moved to wave 2 on time. After
  an outage the same 1,000 caught up in 4 s, though the server was killed halfway through.
- **Many callers:** 12 at once sent 53,000 edits, orders, exclusives, messages and reads, with ten kills.
  After each, no rivals shared a preview, totals added up, and every accepted message was there. When
  its files couldn't grow, writes got 507 and nothing was lost.
- **Other limits:** 1,000 boutiques each placing the largest order for one style, paging through those,
  10,000 past styles, and replacing admins among 13,000 accounts. With 1,000 overlapping lists of 5,000
  customers, posting usually took under 210 ms, and once 420 ms, but was never refused.
- **Odd input:** one Idempotency-Key from several buyers, staff taking over an invitation to staff,
  look-alike names, odd filters and paths, the poles and the date line.
- I didn't cross the end of a season or the 30 days for waits, or restore a backup.

### For the owner to decide
I saw each of these. They're numbered on from the list above.

9. **One rival can get every first look in a category,** since all categories share one standing. Alba
   and Brera both carry coats and hats. Post a coat and then a hat, 20 times: Alba is first for every
   coat, and Brera for every hat. Or let Dora be Como's rival for capes and Elba's for belts, and post
   two capes and a belt, 20 times: Dora gets half of the capes, and none of the belts.
10. **An exclusive outlasts the order that it was given for.** Gela orders ten, gets the exclusive, and
    cancels. Staff can't take the exclusive back, even by retiring Gela, so its rivals stay shut out.
11. **A decline can undo a colleague's confirmation, for good.** Confirming keeps the revision. So staff
    who saw `requested` and decline revision 1 get 200, though it has been confirmed since. It can't be
    confirmed again until the buyer places it again, which a withdrawn style never allows.
12. **An order at a mistyped price is confirmed without warning.** Post at 420, take an order for ten,
    and correct the price to 42000. Confirming gets 200, with a total of 4200.
13. **A slip in a profile costs running previews, even if it's undone at once.** Save a radius of 200000
    that takes in another holder, and then 1000 again. The boutique is out of every wave that they shared
    until it ends, and a second look gets `not_had_yet`.
14. **An ordinary restart logs a false warning.** With the same `ADMIN_NAME`, the log says "no working
    admin has the admin's name", and to give a new name, though that admin works. 996ebb0 didn't say
    it. The same line is the log's only sign that a replacement admin really wasn't added.
15. **Some customers that differ only in case aren't matched,** though NOTES.md says that case is ignored.
    The Turkish `IŞIK` and `Işık` never are. `Strauß@x.de` in a list saved by 1f09bd4 doesn't match
    `STRAUSS@x.de` until that list is uploaded again, and README.md doesn't say to do so.
