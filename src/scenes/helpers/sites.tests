// Sets up a road and its team, and calls its routes.
import json
import server/scenarios { Reply, TestClient }
import ./drawings { SentDesign, level }
import ./people { Person, new_person }
import ./replies { ShownStake, stakes_in }
import ./sent_records { SentRecord, upload_body }

// A road's path, and a client for each role on its team.
pub data Site { path: Text, manager: TestClient, designer: TestClient, crew: TestClient }

// Signs someone up, and puts them on the team of the road at `path`.
pub fn hire(manager: TestClient, path: Str, name: Str, role: Str) -> Person {
  person = new_person(name)
  body = json.object().put("role", role).finish()
  expect manager.put("{path}/team/{person.id}", body).status() == 204
  person
}

// A site that has no design yet. `name` is its manager's.
pub fn new_site(name: Str = "a1") -> Site {
  manager = new_person(name).client
  road = manager.post("/roads", json.object().put("name", "{name} road").finish()).text_at("id")
  path = "/roads/{road}"
  designer = hire(manager, path, "{name}-designer", "designer").client
  crew = hire(manager, path, "{name}-crew", "crew").client
  Site { path, manager, designer, crew }
}

// A site that has `design` as its first revision.
pub fn designed_site(design: SentDesign = level(), name: Str = "a1") -> Site {
  site = new_site(name)
  expect site.publish(1, design).status() == 201
  site
}

pub fn Site.publish(self, revision: Int, design: SentDesign) -> Reply {
  @designer.put("{@path}/designs/{revision}", design.body())
}

// The site's crew sends the records, unless `by` is someone else.
pub fn Site.upload(self, records: [SentRecord], by: TestClient? = none) -> Reply {
  (by else @crew).post("{@path}/records", upload_body(records))
}

pub fn Site.stakes(self, query: Str = "") -> List<ShownStake> {
  stakes_in(@crew.get("{@path}/stakes?{query}"))
}

pub fn Site.record_count(self) -> Int { @crew.get("{@path}/records").int_at("records.size") }
