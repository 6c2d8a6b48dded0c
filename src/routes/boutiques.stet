// The routes by which staff keep the list of boutiques.
import json { Json }
import server/http { Request, Response, Staff }
import server/verbs { Verbs }
import ../boutique { Code, Profile }
import ../state { database }

pub fn add_routes(edit router: http.Router<Text>) {
  router.write("PUT /showroom/boutiques/:boutique", save)
}

data BoutiqueView is Json { id: Text, profile: Profile }

fn save(staff: Staff<Text>, request: Request, boutique: Code, profile: Profile) -> Response {
  database.write(request, staff, (state, _) => {
    state.showroom_for(staff).set_profile(boutique, profile)
    http.json_of(200, BoutiqueView { id: boutique, profile })
  })
}
