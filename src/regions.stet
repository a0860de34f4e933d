// The routes for regions.
import json { Json }
import sql { Row }
import server/db { Page }
import server/http
import server/owned
import server/verbs { Verbs }
import ./access { Reader }

pub fn add_routes(edit router: http.Router<Text>) { router.read("GET /regions", list_regions) }

data ListedRegion is Json, Row { name: Text }

fn list_regions(reader: Reader, paging: owned.Wanted<100>) -> Page<ListedRegion> {
  db.page<ListedRegion>(access.regions(reader), "name", paging.page())
}
