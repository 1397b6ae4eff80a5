// What someone who isn't on a road's team can see and do.
import server/scenarios { anonymous }
import server/two_worlds
import /src/main { with_server }
import ./helpers/drawings { level }
import ./helpers/people { change_password, new_person }
import ./helpers/sent_records { planting }
import ./helpers/sites { designed_site, hire }

test "someone who isn't on the team can't read or change a road" with scenarios {
  with_server(() => {
    site = designed_site()
    stranger = designed_site(name: "b2").manager
    for part in ["team", "designs", "designs/1", "records", "stakes", "revisits"] {
      expect site.crew.get("{site.path}/{part}").status() == 200
      expect stranger.get("{site.path}/{part}").status() == 404
      expect anonymous().get("{site.path}/{part}").status() == 401
    }

    expect stranger.put("{site.path}/designs/2", level(0).body()).status() == 404
    expect site.upload([planting("r1")], by: stranger).status() == 404
  })
}

type Secret = revision | upload | teammate

test "a stranger or a former member can't tell what happens on a road" with scenarios {
  set_time_limit(5m)
  secret = each(Secret.all)
  two_worlds.run(with_server, worlds => {
    (site, stranger) = (designed_site(), designed_site(name: "b2").manager)
    former = hire(site.manager, site.path, "bo", "manager")
    expect site.manager.delete("{site.path}/team/{former.id}").status() == 204
    newcomer = new_person("cy").id
    outsiders = [stranger, former.client, anonymous()]
    _ = worlds.secretly(owner: site.manager, outsiders: outsiders, () => match secret {
      :revision => site.publish(2, level(100_500))
      :upload => site.upload([planting("r1")])
      :teammate => site.manager.put("{site.path}/team/{newcomer}", `{"role":"crew"}`)
    })

    for outsider in outsiders {
      _ = change_password(outsider, "a1 password", "a long password")
    }

    worlds.also_get(["{site.path}/designs/2"])
  })
}

test "a former member isn't shown the road by repeating an upload or a revision" with scenarios {
  with_server(() => {
    site = designed_site()
    bo = hire(site.manager, site.path, "bo", "manager")
    keyed = bo.client.with_header("idempotency-key", "first write")
    expect site.upload([planting("r1")], by: keyed).int_at("stakes.size") == 1
    expect keyed.put("{site.path}/designs/2", level(0).body()).status() == 201
    expect site.manager.delete("{site.path}/team/{bo.id}").status() == 204
    again = site.upload([planting("r1")], by: keyed)
    expect again.status() == 404 and not again.contains("99427")
    expect keyed.put("{site.path}/designs/2", level(0).body()).text_at("error") == "already_done"
  })
}

test "a cursor from one road shows nothing of it on another" with scenarios {
  with_server(() => {
    sites = [designed_site(name: "a1"), designed_site(name: "b2")]
    for site in sites {
      expect site.upload([
        planting("{site.path} 1").placed_at(0),
        planting("{site.path} 2").placed_at(1),
      ]).status() == 200
    }

    for i, site in sites {
      other = sites[1 - i]
      cursor = other.crew.get("{other.path}/records?limit=1").text_at("next")
      page = site.crew.get("{site.path}/records?cursor={cursor}")
      expect page.status() == 200 and not page.contains(other.path)
    }
  })
}
