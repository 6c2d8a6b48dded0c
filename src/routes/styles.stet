// The routes by which staff post styles, correct them and follow them.
import codec
import json { Json }
import server/http { Request, Response, Staff }
import server/verbs { Verbs }
import ../showroom { Showroom }
import ../state { database }
import ../style { Correction, Style }
import ./paging { Page, Paging }

pub fn add_routes(edit router: http.Router<Text>) {
  // allow(mass-assignment): a Style holds only what staff enter, and its Rotation has the rest.
  router.write("POST /showroom/styles", post)
  router.read("GET /showroom/styles", list)
  router.read("GET /showroom/styles/:style", show)
  router.write("PUT /showroom/styles/:style", correct)
  router.write("POST /showroom/styles/:style/withdraw", withdraw)
  router.write("POST /showroom/styles/:style/second-look", give_second_look)
}

data StyleSummary { id: Text, name: Text, posted_at: Moment, wave: Int, wave_ends: Moment? }
StyleSummary is Json { writes_null = true }

data Served { boutique: Text, wave: Int }

data StyleView {
  id: Text,
  style: Style,
  posted_at: Moment,
  wave: Int,
  wave_ends: Moment?,
  holders: List<Text>,
  served: List<Served>,
  cut_short: List<Text>,
  exclusives: List<Text>,
}

StyleView is Json { writes_null = true }

fn view(showroom: Showroom, id: Str) -> StyleView {
  rotation = showroom.rotation(id)
  StyleView {
    id,
    style: showroom.style(id),
    posted_at: rotation.posted_at,
    wave: rotation.wave,
    wave_ends: rotation.ends,
    holders: rotation.holders.keys().sorted(),
    served: rotation.served.map((boutique, wave) => Served { boutique, wave }),
    cut_short: rotation.cut_short.keys().sorted(),
    exclusives: rotation.exclusives.keys().sorted(),
  }
}

fn post(staff: Staff<Text>, request: Request, style: Style) -> Response {
  // Buyers see this id, and one from the store would let them count other people's changes.
  id = codec.hex(Random.bytes(16))
  database.write(request, staff, (state, tx) => {
    state.showroom_for(staff).post_style(id, style, tx.now)
    http.json_of(201, view(state.showroom_for(staff), id))
  })
}

// The newest come first.
fn list(staff: Staff<Text>, request: Request, paging: Paging) -> Page<StyleSummary> {
  database.read(request, state => {
    showroom = state.showroom_for(staff)
    rows = showroom.rotations.all_by(it => it.posted).reversed()
    Page.of(rows.page(paging.from, paging.limit, (id, rotation) => StyleSummary {
      id,
      name: showroom.style(id).name,
      posted_at: rotation.posted_at,
      wave: rotation.wave,
      wave_ends: rotation.ends,
    }))
  })
}

fn show(staff: Staff<Text>, request: Request, style: Str) -> StyleView {
  database.read(request, state => view(state.showroom_for(staff), style))
}

fn correct(staff: Staff<Text>, request: Request, style: Str, correction: Correction) -> Response {
  database.write(request, staff, (state, _) => {
    state.showroom_for(staff).correct_style(style, correction)
    http.json_of(200, view(state.showroom_for(staff), style))
  })
}

fn withdraw(staff: Staff<Text>, request: Request, style: Str) -> Response {
  database.write(request, staff, (state, _) => {
    state.showroom_for(staff).withdraw_style(style)
    http.empty(204)
  })
}

data SecondLook is Json { boutique: Text }

fn give_second_look(
  staff: Staff<Text>,
  request: Request,
  style: Str,
  sent: SecondLook,
) -> Response {
  database.write(request, staff, (state, tx) => {
    state.showroom_for(staff).give_second_look(style, sent.boutique, tx.now)
    http.json_of(200, view(state.showroom_for(staff), style))
  })
}
