// The store makes one change at a time, and an owner's can take seconds. These scenes have a slow
// disk instead, since work takes no time in a test.
import tasks
import server/scenarios { Reply, set_disk_fault, TestClient }
import ../fixtures { row_of }
import ../sample { Row }
import ../scenes { enroll, give_feedback, refusal, send_sample, set_release, sign_up, with_trial }

// Add any new route by which an owner writes.
type OwnersWrite = enroll | renew | withdraw | give_feedback
type Crowd = List<OwnersWrite> where 10 <= it.size <= 16

type TeamsWrite = send_sample | delete_sample | change_trial | list_suffix | revoke | remove_account

data Owner { client: TestClient, site: Text, id: Text }

fn rows_of(owners: [Owner]) -> List<Row> { owners.map(owner => row_of(owner.site, 1000)) }

// Each has an enrollment that's sampled, and ready to be renewed.
fn gather(team: TestClient, count: Size) -> List<Owner> {
  owners = List.filled_by(count, i => {
    (client, site) = (sign_up("owner{i}"), "s{i}.com")
    id = enroll(client, "host", site).text_at("id")
    _ = give_feedback(client, id)
    Owner { client, site, id }
  })

  set_release(team, 123)
  _ = send_sample(team, "2027-02-01", rows_of(owners))
  owners
}

fn Owner.send(self, write: OwnersWrite) -> Reply {
  match write {
    :enroll => enroll(@client, "host", "www.{@site}")
    :renew => @client.post("/enrollments/{@id}/renew", "")
    :withdraw => @client.post("/enrollments/{@id}/withdraw", "")
    :give_feedback => give_feedback(@client, @id)
  }
}

// Returns when it was accepted.
fn accepted_at(reply: Reply) -> Moment {
  expect reply.status() is 200 | 201 | 204
  Clock.now()
}

test "whatever a crowd of owners is waiting to write, the team goes ahead of it" (crowd: Crowd)
    with scenarios {
  wanted = each(TeamsWrite.all)
  with_trial((team, ann) => {
    anns = enroll(ann, "host", "ann.com").text_at("id")
    account = team.get("/trials/portals/enrollments").text_at("items.0.owner")
    owners = gather(team, crowd.size)

    set_disk_fault(:slow(200ms))
    (served, teams_turn) = tasks.all(
      () => tasks.map_index(
        crowd.size,
        max_tasks: crowd.size,
        i => accepted_at(owners[i].send(crowd[i])),
      ),
      () => {
        _ = tasks.sleep(100ms)
        accepted_at(match wanted {
          :send_sample => send_sample(team, "2027-02-02", rows_of(owners))
          :delete_sample => team.delete("/trials/portals/usage/2027-02-01")
          :change_trial => team.patch("/trials/portals", `{"ceiling_ppm":4000}`)
          :list_suffix => team.put("/suffixes/ann.com", "")
          :revoke => team.post("/enrollments/{anns}/revoke", "")
          :remove_account => team.delete("/accounts/{account}")
        })
      },
    )

    // Two may be ahead of it, and two more may be saved along with it.
    expect served.count(at => at < teams_turn + 100ms) <= 4
  })
}

test "an owner whose turn doesn't come is refused, and can enroll once it's quiet" with scenarios {
  with_trial((team, _) => {
    owners = gather(team, 40).map(it => Owner { ..it, client: it.client.with_timeout(2m) })
    set_disk_fault(:slow(3s))
    replies = tasks.map_index(owners.size, max_tasks: owners.size, i => owners[i].send(:enroll))
    set_disk_fault(:ok)

    expect replies.any(reply => reply.status() == 503)
    for i, reply in replies {
      if reply.status() == 201 {
        expect reply.int_at("rate_ppm") == 100_000
        expect refusal(owners[i].send(:enroll)) == "409 already_enrolled"
      } else {
        expect refusal(reply) == "503 unavailable"
        expect owners[i].send(:enroll).int_at("rate_ppm") == 100_000
      }
    }
  })
}
