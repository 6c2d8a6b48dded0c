// The buyer's feed.
import json { Json }
import server/http { Request, SignedIn }
import server/verbs { Verbs }
import ../state { Preview, database }

pub fn add_routes(edit router: http.Router<Text>) { router.read("GET /feed", show) }

// It isn't sent in pages, since a cursor could give away the styles that were skipped.
data Feed is Json { previews: List<Preview> }

fn show(caller: SignedIn<Text>, request: Request) -> Feed {
  now = Clock.now()
  database.read(request, state => Feed { previews: state.feed(state.buyer(caller), now) })
}
