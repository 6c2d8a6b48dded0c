# Reviews

## 2027-01-09, at 5fc7839

**No bug found.**

### What I tried
- **On the built server:** a stranger and a buyer on every staff route, another boutique's cursors,
  repeated writes, odd sizes, names, ids and JSON, replaced and withdrawn invitations, a new admin,
  40 races for the last of a run, and a kill and restart.
- **Its files:** a journal that's cut short or altered is refused, and so is a second server. A linked
  folder opens. If the folder is replaced while it's in use, writes get 503.
- **At the limits:** 1,000 boutiques apart, in pairs, all in one street and all sharing customers,
  lists of 5,000 customers, and a feed of 1,000 of the longest styles. Nothing failed. The closest was
  posting to 1,000 mutual rivals, which took up to 174 ms, where a request may use 250 ms of CPU.
- **On a simulated clock:** second looks against newcomers, edits, a withdrawal and an outage, and
  orders against exclusives. I didn't try older data, or wait for a wave to end on the built server.

### For the owner to decide
Each of these follows README.md or NOTES.md, but could hurt someone. I saw them all.

1. **A boutique that missed every wave can't be given the style.** Brera is waiting, and its category is
   mistyped as `coat` when wave 1 ends, so the waves stop. Once that's mended, its second look gets
   `not_had_yet`. So does a boutique that's added after the waves. The only ways in are to post the
   style again, or to give some other boutique a second look, after which the waves go on.
2. **An exclusive and a rival's confirmed order can both stand.** Como has the exclusive and Dora a
   confirmed order. Then Dora's address is corrected to Como's street. Both keep what they have, and
   the edit's answer doesn't warn staff.
3. **A second look can be refused for a rival who would lose nothing** (the open question in NOTES.md).
   In wave 2, add Dora beside Como. Como's second look gets `rival_is_waiting`, though it would end
   with wave 2, and Dora can't be dealt to before wave 3 either way.
4. **A second look can outlast a rival's first preview.** In wave 2, Alba has its first preview and Como
   a second look. An edit to Alba makes them rivals. Alba leaves and waits for wave 3, and Como stays.
5. **A second look can be too short to use.** One that's given in a wave's last minute gets 200, and
   lasts that minute. Staff have to notice `wave_ends`, and give another.
6. **A corrected name reaches buyers who can no longer see the style.** Rename a withdrawn style to
   "Loden for Alba", and Brera reads that in its list of conversations.
7. **One placeholder can make two boutiques rivals.** A list of just `n/a` makes its boutique the rival
   of one whose 5,000 customers include `N/A`.
8. **Staff can't tell a withdrawn style from one whose waves have ended,** except by asking for a second
   look. If it wasn't withdrawn, asking puts it back in that buyer's feed.
