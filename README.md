# First Look for Boutiques

A fashion house's wholesale buyers dislike seeing the same coat offered to the shop across the street.
This HTTP service lets the house's showroom staff offer every style to all the boutiques that it suits,
without ever showing it to two competing shops at once, and without always favoring the same one.

Staff post a style, such as a coat. The service shows it to a group of boutiques that don't compete with
each other, by default for two days. That group is a **wave**, and each boutique's time with the style
is its **preview**. Their rivals get the style in later waves, and whoever had to wait goes first the
next time. Choosing who is in a wave is called **dealing**.

During a preview, a boutique's buyer sees the style in their feed, and can order it or write privately
to the showroom. Staff confirm the orders. They can also give a boutique an **exclusive**, which keeps
the style from its rivals for good.

## Running it

Build the server and start it. The two settings make the first account, which is an admin's.

    stet build
    ADMIN_NAME=admin ADMIN_PASSWORD='a long password' tmp/main

It listens on `HOST` and `PORT` (127.0.0.1:8080), and keeps its data in the folder `DATA` (data/).

This example needs a server with no data yet, and another shell with bash, curl and Python 3. Each `#>`
line is what the command above it prints.

```sh
api() { curl -s -X "$2" "127.0.0.1:8080$3" -H "Authorization: Bearer $1" ${4:+--json "$4"}; }
public() { curl -s "127.0.0.1:8080$1" --json "$2"; }
field() { python3 -c "import json, sys; print(json.load(sys.stdin)['$1'])"; }
names() { python3 -c "import json, sys; print([p['style']['name'] for p in json.load(sys.stdin)['previews']])"; }
log_in() { public /login '{"name": "'$1'", "password": "a long password"}' | field token; }

# Staff add two boutiques that are across the street from each other, and so are rivals.
staff=$(log_in admin)
api $staff PUT /showroom/boutiques/alba \
  '{"name": "Alba", "latitude": 45.4685, "longitude": 9.1950, "categories": ["coats"]}' | field id
#> alba
api $staff PUT /showroom/boutiques/brera \
  '{"name": "Brera", "latitude": 45.4686, "longitude": 9.1952, "categories": ["coats"]}' | field id
#> brera

# They invite a buyer for each, who joins with the invitation's code and logs in.
add_buyer() {
  code=$(api $staff POST /showroom/boutiques/$1/buyers '{"name": "'$2'"}' | field code)
  public /join '{"code": "'$code'", "password": "a long password"}'
  log_in $2
}
ann=$(add_buyer alba ann)
bea=$(add_buyer brera bea)

# They post a coat. Ann sees it now, but Brera has to wait 48 hours for the second wave.
loden=$(api $staff POST /showroom/styles '{"name": "Loden", "category": "coats", "price": 42000}' | field id)
api $ann GET /feed | names
#> ['Loden']
api $bea GET /feed | names
#> []

# Because Brera waited, it's first for the next coat.
api $staff POST /showroom/styles '{"name": "Ulster", "category": "coats", "price": 51000}' | field holders
#> ['brera']

# Ann asks to keep Loden from her rivals, and staff agree. Now Brera will never be shown it.
api $ann POST /conversations/$loden/messages '{"text": "Twelve, if it is ours alone."}' | field text
#> Twelve, if it is ours alone.
api $staff PUT /showroom/conversations/alba/$loden/exclusive | field is_exclusive
#> True

# She orders twelve, but only ten will be made, so staff confirm ten.
api $ann PUT /orders/$loden '{"price": 42000, "quantities": {"one": 12}}' | field status
#> requested
api $staff PUT /showroom/styles/$loden/run '{"units": 10}' | field run
#> 10
api $staff POST /showroom/orders/alba/$loden/confirm '{"revision": 1, "quantities": {"one": 10}}' | field total
#> 420000
```

## How a style is dealt

A style **suits** a boutique that carries its category at its price. Two boutiques are **rivals** if:
- either is within the other's radius,
- at least a fifth of the shorter of their customer lists is on the other one too, or
- staff have recorded an agreed exclusive between them.

A customer list holds emails, or other keys that all the boutiques share, and only hashes of them are
kept. Keys match whatever their surrounding spaces, and whether an accented letter was typed as one
character or two. Case is ignored too, except that the Turkish dotted and dotless i have no special
treatment: `IŞIK` doesn't match `Işık`, nor `İPEK` `ipek`. Accents count, so `Émile` doesn't match `Emile`.

A place in a style's first wave is a **first look**, and a suitable boutique that's left out of that
wave has a **wait** in the style's category. All prices in a category share its waits. A first look
clears a boutique's waits in that category alone, and only if at least one of its rivals had to wait
for that style, as things stood when it was posted. Any other first look leaves them as they were.
A boutique's waits are all forgotten together, 30 days after its last in any category, and until then
they're its **recent waits**.

Between two rivals, the one who goes first is:
1. the one with more recent waits in the style's category;
2. or else the one with fewer first looks this season;
3. or else, unless it has to wait for a third boutique, the one whose last first look was longer
   ago, and then the one whose id sorts first.

Every first look counts in 2 and 3, whatever its category, and whether or not a rival waited for it.
Later waves change no standing.

A wave has every suitable boutique that hasn't had the style, apart from those who must wait for a
rival, or whose rival has it exclusively. When it ends, the next is dealt, until nobody is left.
NOTES.md has the finer points.

### A second look

Staff can give a **second look** to a boutique that has had its preview, as often as they like. It joins
the running wave, and its preview ends with that. If the waves have ended, it starts one more for that
boutique alone, after which anyone who is waiting is dealt to as usual. To the buyer it's an ordinary
preview. It changes no standing, order or run, and `served` keeps the wave of the first preview.

Once the waves have ended, a boutique that missed them all can be given one too. That's its first
preview, so `served` gets that wave, but it still changes no standing.

An unknown style or boutique gets 404, and a boutique that's previewing the style now gets 200 with
nothing changed. Otherwise, the first of these that applies is a 409:

| Code | Why |
|-|-|
| `withdrawn` | The style was withdrawn, even after its waves had ended |
| `not_had_yet` | The waves are running, and the boutique hasn't had its preview, or had it cut short |
| `not_suited` | The style doesn't suit it now |
| `rival_has_exclusive` | A rival has the style exclusively |
| `rival_has_preview` | A rival is previewing it now |
| `rival_is_waiting` | A rival who is still waiting goes first by 1 or 2 above. Once the waves have ended, this only applies to a boutique that missed them |
| `too_many_styles` | The waves have ended, and 1,000 other styles are in preview |

## Orders

A style's **run** is how many units of it will be made. It has no limit until staff set one, and they
can't confirm more units than that.

A boutique has at most one order for each style. It has `boutique`, `style`, `details` (the style as
the feed showed it at the latest placing), `placed_at`, `revision`, `status`, `quantities`,
`confirmed_quantities` (null unless it's confirmed) and `total`, which is its price times the
confirmed units, or else the requested ones. Each change answers with the order.

| Change | From | To | Refusals, in the order that they're checked |
|-|-|-|-|
| Place | No order, or any but `confirmed` | `requested`, with the next revision | 404 without a preview, 400 for its sizes or total, `wrong_status`, `price_changed` |
| Cancel | `requested` | `cancelled` | 404, `wrong_status` |
| Confirm | `requested` | `confirmed` | 404, `order_changed`, 400 for more than was asked, `wrong_status`, `price_changed`, `rival_has_exclusive`, `over_run` |
| Decline | The `status` that staff saw | `declined` | 404, `order_changed`, `wrong_status` |

The named refusals are 409s. A malformed body gets 400 before any of these.

A confirmation gets `price_changed` unless the order is at the `price` that staff accept, which by
default is the style's current one. So after a correction, staff honor an old price by naming it.

## Routes

Bodies are JSON, and errors look like `{"error": "not_found", "message": "…"}`. A list marked *paged*
takes `?limit=` (up to 200) and `?from=`, and returns `items` and the `next` to pass as `from`. To
retry a write safely, send it with an `Idempotency-Key` header.

| Anyone | |
|-|-|
| `POST /join` | Accepts an invitation: `code`, `password` |
| `POST /login`, `POST /logout` | `name` and `password` get a bearer `token` |
| `GET /healthz` | Says that the server is up |

| A buyer | |
|-|-|
| `GET /feed` | The styles that their boutique is previewing, each with its `until`, latest first |
| `GET /conversations` | Their boutique's conversations, with `is_exclusive`. Paged |
| `GET`, `POST /conversations/:style/messages` | Reads one (paged), or adds a `text` |
| `GET /orders` | Their boutique's orders, latest placing first. Paged |
| `GET`, `PUT /orders/:style` | Shows one, or places it with the `price` that they saw and `quantities` by size |
| `POST /orders/:style/cancel` | Cancels it, even after the preview |

| Staff, under `/showroom` | |
|-|-|
| `GET /boutiques` | Paged |
| `GET`, `PUT /boutiques/:boutique` | `name`, `latitude`, `longitude`, `categories`, and optionally `radius_m` (1000), `min_price`, `max_price` |
| `PUT /boutiques/:boutique/customers` | Replaces its `customers`, a list of emails or other keys that all boutiques share |
| `PUT`, `DELETE /boutiques/:boutique/agreements/:rival` | Records or ends its agreed exclusive against that rival |
| `GET /boutiques/:boutique/rivals` | Its rivals, and the reasons |
| `GET /boutiques/:boutique/standing` | Its `waits_by_category`, for each that it carries, the highest of those (or 0) as `recent_waits`, and `first_looks_this_season` |
| `POST /boutiques/:boutique/buyers` | Invites a buyer by `name`, and returns a `code` to hand over |
| `POST /staff` | The same for staff. Only an admin may |
| `GET /people` | Lists accounts, each with `invited_by`, the id of whoever sent its latest invitation, and `inviter_removed`. Paged |
| `DELETE /people/:id` | Removes an account that the caller outranks. Any other gets 403 `outranked` |
| `POST /styles` | `name`, `category`, `price`, and optionally `description`, `image_url`, `preview_hours` (48), `sizes` (`["one"]`) |
| `GET /styles`, `GET /styles/:style` | Lists them (paged), or shows who holds one and who has had it |
| `PUT /styles/:style` | Corrects one, by replacing its `name`, `price`, `description` and `image_url`. The last two are cleared if they're left out. Unlike posting it again, this costs nobody a turn |
| `POST /styles/:style/withdraw` | Ends its previews for good |
| `POST /styles/:style/second-look` | Gives a `boutique` another preview, and shows the style |
| `GET /conversations` | All of them, latest first. Paged |
| `GET`, `POST /conversations/:boutique/:style/messages` | Reads one (paged), or adds a `text` |
| `PUT /conversations/:boutique/:style/exclusive` | Confirms an exclusive. A new one gets 409 `rival_has_exclusive`, or else `rival_has_order` if a rival's order is confirmed |
| `GET /orders` | All of them, latest placing first, or those of one `?style=` or `?status=`. Paged |
| `POST /orders/:boutique/:style/confirm` | Confirms the `revision` that staff saw, or just some `quantities` of it, optionally naming its `price` |
| `POST /orders/:boutique/:style/decline` | Declines that `revision`, and frees its units. `status` is the one that staff saw: `requested` (the default) or `confirmed` |
| `PUT /styles/:style/run` | Sets how many `units` will be made, or null for no limit, and returns the totals. Fewer than are confirmed gets 409 `over_run` |
| `GET /styles/:style/totals` | Its `run`, and the `quantities`, `units` and `total` of its `requested` and its `confirmed` orders |

## Limits

Ids of boutiques and categories are up to 40 lower-case letters, digits or hyphens. Prices are whole
numbers, in the smallest unit of the house's currency. The limits are 1,000 boutiques, 5,000
customers and 50 categories for each, a radius of 200 km, 1,000 styles in preview at once, 720 hours
for a wave, and 2,000 characters for a message or a description. A boutique's buyers can send 2,000
messages a day between them, and then get 429 `too_many_today` until midnight in UTC. A style
has up to 30 sizes of up to 20 characters. An order has 1 to 10,000 units of each size that it names,
and a total of up to 1,000,000,000,000.

## Replacing an admin

An admin outranks staff, buyers and every admin who was added before them. To replace one who has
left, or whose password is lost:

1. Restart the server with a new `ADMIN_NAME` and `ADMIN_PASSWORD`. A name that was set there before,
   or that an account has, adds nobody and changes no rank or password. The log warns of that, unless
   the name belongs to a working admin.
2. Log in as the new admin, find the old one in `GET /showroom/people`, and send
   `DELETE /showroom/people/:id`. Their tokens, password and unused invitations stop working at once.
3. Look in that list for accounts with `inviter_removed`, as after removing any of the staff. People
   who have joined stay, but whoever invited them could have used the code themselves. Remove any that
   you can't vouch for, and then look again for those whom *they* invited.

`invited_by` is null for an admin, and for some staff in older data, so check those staff by hand.

## Older data

The server opens data that any earlier release wrote. **Back the data up first,** by stopping the server
and copying its folder, since an older build may refuse data that a newer one has upgraded.

| In data from before | What happens |
|-|-|
| Sizes and orders | Each style has the single size `one`, and can be ordered |
| Second looks | A style that's already over counts as withdrawn, since the data doesn't say why it ended. One that's still running can have second looks like any other |
| Waits had categories | A boutique's waits count in every category, and are cleared in each separately |
| Admins had ranks | Those admins are equal to each other, and below any who has been added since |
| Staff's inviters were recorded | Those staff have a null `invited_by`. Their unused invitations end as soon as any admin from that time is removed |
| Today's matching of customers | A list that the first release saved is in plain lower case. Upload it again, or its `Strauß` won't match `STRAUSS` |

## What's proved, and what's only tested

This goes through the rules in NOTES.md, by their numbers there, and uses three labels:
- **Proved** means that it holds for every route and background job, including any that's added later.
- **Proved of the functions** means that it holds for the functions that the routes and the job call.
  That each route calls the right one, with the real caller and time, and sends what it returns, is
  only tested.
- **Only tested** means that examples check it, and usually generated histories too. Those are compared
  with slow models of the waves, the orders and the accounts.

The proofs trust the library's store and sign-in. They take as given who is a rival, which styles suit
a boutique, and the time that they're told, so those are only tested. So is all that's said of older
data, and that nothing is lost or done twice in a race, a crash or an outage.

### 1. Rivals stay apart
- **Proved:** Two rivals never hold the same style's preview. Only staff edit a boutique's profile or
  its agreements.
- **Proved of the functions:** Rivalry is mutual.
- **Only tested:** Only staff upload customers, and the right boutique leaves a wave after an edit. The
  largest edit fits in one change to the store. That it also fits in a request's memory was only
  measured by hand.

### 2. Buyers are private
- **Proved:** Only a conversation's two sides add to it, and no message is edited or removed. That a
  buyer's message is saved for the account that sent it is checked on every call.
- **Proved of the functions:** A saved conversation or message is only opened for staff, or for a buyer
  of the boutique that owns it. What a buyer is told depends only on their own boutique's previews,
  orders, conversations, exclusives and count of the day's messages, and on those styles' current names.
  That covers the feed, each order, conversation and message that they're shown, a refusal to show one,
  and the answer when they send a message, or place or cancel an order.

  Those records aren't changed by a run, or by another boutique's messages, orders, exclusives or second
  looks. That leaves out two cases: a rival's exclusive that ends the buyer's preview, and a second
  look that deals an overdue wave.
- **Only tested:** Only staff read anything under `/showroom`. Nothing leaks through which items are on
  a page, a cursor, the headers, joining or logging in. To a rival, an exclusive looks just like a
  withdrawal. These tests compare all that buyers are sent with and without a secret.
- **Not promised:** Which previews a boutique gets, and when, does depend on its rivals, so a buyer may
  guess that someone went first or has an exclusive. They may also guess at the run from what staff
  confirm. Nothing checks how long a reply takes.

### 3. The better claim goes first
- **Proved:** A preview never starts ahead of a waiting rival with more recent waits in its category, or
  with as many and fewer first looks this season. The exception is for a boutique that has had the style
  already, once its waves have ended.
- **Proved of the functions:** A boutique that a first wave leaves waiting is then ahead of each of its
  rivals in that wave, for that category. It stays ahead for 30 days, unless either has another first
  look or wait.
- **Only tested:** Ties are broken as described above. Two rivals alternate on a category's styles that
  suit both, whatever else each carries, and the rivals in one street take turns in each category.

### 4. Turns are counted truly
- **Proved:** A style has one first wave. It adds one first look for each boutique in it, and one wait in
  its category for each that's left waiting. It clears the waits of just those who kept a rival waiting,
  and just in that category. Nothing else alters a standing.
- **Proved of the functions:** First looks count for their calendar half-year, and waits for 30 days
  after the last in any category.
- **Only tested:** The route for a standing shows those counts.

### 5. Everyone is reached
- **Proved:** A preview only starts for a boutique that the style suits. Only a boutique that held a
  style is marked as having had it, and the mark stays.
- **Proved of the functions:** Second looks aside, a wave is dealt only to boutiques that were waiting
  for the style. When it ends, those in it are marked as having had the style. If anyone is still
  waiting, the next wave isn't empty.
- **Only tested:** A style that suits someone is accepted. A wave has everyone who needn't wait, is dealt
  on time, and has the right number, also in `served`. A style does reach everyone who may have it, by
  a second look if they missed its waves.

### 6. A feed is exact
- **Proved:** Only staff post a style. A preview is set to end after the style's hours, or with the
  running wave if it's a second look that joins one, and that time can't be moved while it lasts. A style
  that's withdrawn stays so, and is in no feed.
- **Proved of the functions:** A style is stored as it was posted. A feed has exactly the previews that
  its boutique holds and that haven't ended, once each, with the stored style and the right `until`.
  Withdrawing a style always ends its previews and marks it as withdrawn, and reaching the end of its
  waves never marks it so.
- **Only tested:** Only staff withdraw a style. A preview or a style ends early only for the reasons in
  NOTES.md. The proofs would let a route end a wave before its time, or drop a boutique from it.

### 7. An exclusive holds
- **Proved:** A confirmed exclusive stays confirmed, and no boutique holds a preview while its rival has
  the exclusive. Staff can't confirm an order while a rival has the exclusive, or a new exclusive while
  a rival has a confirmed order. Boutiques that only become rivals afterward keep both.
- **Proved of the functions:** Once there's a conversation, confirming an exclusive records it, and is
  only refused for a rival's exclusive or confirmed order.
- **Only tested:** Only staff confirm an exclusive. It's refused if there's no conversation, or if a
  rival has one.

### 8. Corrections and second looks cost nobody anything
- **Proved:** Only staff correct a style. That keeps its category and hours, and changes no standing,
  wave, exclusive, order, conversation or message.

  Only staff give a second look, which is any preview for a boutique that's marked as having had the
  style, or of a style whose waves had ended. It changes no standing, order or run. A style whose waves
  have ended only starts again with one boutique's second look, though later waves may then take it to
  others who are waiting.
- **Proved of the functions:** A correction stores its four fields in that style alone, and is only
  refused if there's no such style. A second look that's given puts the boutique in a wave, and changes
  nothing if it's previewing already. Joining a wave doesn't move its end, or change who else is in it
  or is waiting.
- **Only tested:** A correction keeps a style's sizes. A valid second look is given, and any other gets
  the right refusal, which changes nothing.

### 9. A confirmed order is firm
- **Proved:** A style's confirmed orders never have more units between them than its run. A confirmed
  order stays just as it is, unless it's declined, and no order is removed. An order's details and
  requested quantities only change when it's placed. That takes a running preview, and gives it the next
  revision and the style as it then is. Changing an order or a run alters no style, boutique, wave,
  standing or exclusive, and changing one of those alters no order.

  Only a boutique's buyers place or cancel its orders, and only staff set a run. That a buyer's change is
  saved for the account that sent it is checked on every call.
- **Proved of the functions:** An order is stored with the price and quantities that the buyer sent. A
  run is stored as it was sent, and for a stored style it's only refused if more has been confirmed.
- **Only tested:** A valid order or cancellation is accepted, and any other gets the right refusal. The
  proofs would let a buyer order a size that isn't made. An order's total and a style's totals add up,
  and each list has the right orders in the right order.

### 10. Staff decide on what they saw
- **Proved:** Only staff confirm or decline an order.
- **Proved of the functions:** A confirmation is of that order alone, with the revision and quantities
  that staff sent, and for no more of any size than was asked. It's at the price that they named, or else
  at the style's current one. A decline is of that order alone, and only if it has the revision and the
  status that staff gave.
- **Only tested:** A valid confirmation or decline is accepted, and any other gets the right refusal. The
  proofs would let staff confirm a cancelled order. A decline with no `status` is one of a requested order.

### 11. Floods are stopped
- **Proved:** A boutique's buyers save at most 2,000 messages a day.
- **Proved of the functions:** A buyer can open a conversation just when they're previewing the style or
  have an order for it, and staff just when there's an order. A buyer's message is then saved, unless the
  conversation is full or their own boutique has sent 2,000 that day.

### 12. Leavers are shut out
- **Proved:** Only staff say who buys for a boutique.
- **Proved of the functions:** A new admin outranks the existing accounts. An invitation records who sent
  it, and can't be used once that account is gone.
- **Only tested:** Those accounts are looked up correctly, as is whether the admin's name is new, and an
  invitation's record is kept for as long as it's needed. Ranks decide who may remove whom, and a removed
  person's tokens, password and codes stop working. The list of people is right about each inviter, and
  a restart warns about the admin's name just when it should.
