// The routes by which staff keep the list of boutiques, and see who competes with whom.
import json { Json }
import server/http { Request, Response, Staff }
import server/verbs { Verbs }
import ../boutique { Boutique, Code, Profile }
import ../customers { CustomerKeys, Upload }
import ../rivalry
import ../state { database }
import ./paging { Page, Paging }

pub fn add_routes(edit router: http.Router<Text>) {
  router.read("GET /showroom/boutiques", list)
  router.read("GET /showroom/boutiques/:boutique", show)
  router.read("GET /showroom/boutiques/:boutique/rivals", list_rivals)
  router.read("GET /showroom/boutiques/:boutique/standing", show_standing)

  // A new rivalry may change every running wave. If all of their lists are full, that takes about
  // 2 s and 700 MB.
  router.with(http.Options { cpu: 5s, memory: 1 << 30 }, edits => {
    edits.write("PUT /showroom/boutiques/:boutique", save)
    edits.write("PUT /showroom/boutiques/:boutique/agreements/:rival", agree)
    edits.write("DELETE /showroom/boutiques/:boutique/agreements/:rival", end_agreement)
    edits.with(http.Options { max_body: 2_000_000 }, uploads => {
      uploads.write("PUT /showroom/boutiques/:boutique/customers", save_customers)
    })
  })
}

// `excluded_by` lists the boutiques whose agreements name this one.
data BoutiqueView is Json { id: Text, profile: Profile, excluded_by: List<Text> }

fn view(id: Str, boutique: Boutique) -> BoutiqueView {
  BoutiqueView { id, profile: boutique.profile, excluded_by: boutique.excluded_by.keys().sorted() }
}

fn list(staff: Staff<Text>, request: Request, paging: Paging) -> Page<BoutiqueView> {
  database.read(request, state => {
    rows = state.showroom_for(staff).boutiques.all()
    Page.of(rows.page(paging.from, paging.limit, view))
  })
}

fn show(staff: Staff<Text>, request: Request, boutique: Code) -> BoutiqueView {
  database.read(request, state => view(boutique, state.showroom_for(staff).boutique(boutique)))
}

fn save(staff: Staff<Text>, request: Request, boutique: Code, profile: Profile) -> Response {
  database.write(request, staff, (state, _) => {
    state.showroom_for(staff).set_profile(boutique, profile)
    http.json_of(200, view(boutique, state.showroom_for(staff).boutique(boutique)))
  })
}

data CustomerList is Json { customers: CustomerKeys }

fn save_customers(
  staff: Staff<Text>,
  request: Request,
  boutique: Code,
  sent: CustomerList,
) -> Response {
  upload = Upload.of(sent.customers)
  database.write(request, staff, (state, _) => {
    state.showroom_for(staff).set_customers(boutique, upload)
    http.empty(204)
  })
}

data Rival { id: Text, reasons: List<rivalry.Reason> }
data Rivals is Json { rivals: List<Rival> }

fn list_rivals(staff: Staff<Text>, request: Request, boutique: Code) -> Rivals {
  database.read(request, state => {
    showroom = state.showroom_for(staff)
    own = showroom.boutique(boutique)
    var rivals = List<Rival>()
    for row in showroom.boutiques.all() {
      reasons = rivalry.reasons(boutique, own, row.key(), row.value())
      if not reasons.is_empty() { rivals.push(Rival { id: row.key(), reasons }) }
    }

    Rivals { rivals }
  })
}

// `waits_by_category` has each category that the boutique carries, and `recent_waits` the highest.
data StandingView is Json {
  recent_waits: Int,
  waits_by_category: Map<Text, Int>,
  first_looks_this_season: Int,
}

fn show_standing(staff: Staff<Text>, request: Request, boutique: Code) -> StandingView {
  now = Clock.now()
  database.read(request, state => {
    showroom = state.showroom_for(staff)
    (profile, standing) = (showroom.boutique(boutique).profile, showroom.standing(boutique))
    waits_by_category = Map.of(profile.categories, category => {
      (Text(category), Int(standing.recent_waits(category, now)))
    })

    StandingView {
      recent_waits: waits_by_category.values().max() else 0,
      waits_by_category,
      first_looks_this_season: standing.first_looks_this_season(now),
    }
  })
}

fn agree(staff: Staff<Text>, request: Request, boutique: Code, rival: Code) -> Response {
  database.write(request, staff, (state, _) => {
    state.showroom_for(staff).set_agreement(boutique, rival, is_agreed: true)
    http.empty(204)
  })
}

fn end_agreement(staff: Staff<Text>, request: Request, boutique: Code, rival: Code) -> Response {
  database.write(request, staff, (state, _) => {
    state.showroom_for(staff).set_agreement(boutique, rival, is_agreed: false)
    http.empty(204)
  })
}
