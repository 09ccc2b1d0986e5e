// Runs generated quarrels between owners. Only whoever starts the server can add an owner, so the
// one who was added last has to win each of them.
import server/scenarios { Reply, TestClient, kill, start }
import ./scene_helpers { signed_in, with_server }

with scenarios

// How far back from the newest owner to look.
type Back = Int where 0 <= it <= 2

type Removal = disable | demote | reset
type Step = add_owner | restart | remove(by: Back, whom: Back, how: Removal)
type Steps = List<Step> where it.size <= 8

data Owner { id: Text, client: TestClient, is_signed_in: Bool = true, is_demoted: Bool = false }

// What they get from a request that any owner may make.
fn Owner.expected_status(self) -> Int {
  if not @is_signed_in { 401 } else if @is_demoted { 403 } else { 200 }
}

fn restart_with_owner(name: Str) {
  kill()
  start(["OWNER_NAME={name}", "OWNER_PASSWORD={name} password"])
}

fn try_remove(by: Owner, whom: Owner, how: Removal) -> Reply {
  match how {
    :disable => by.client.patch("/staff/{whom.id}", `{"disabled":true}`)
    :demote => by.client.patch("/staff/{whom.id}", `{"role":"manager"}`)
    :reset => by.client.put("/staff/{whom.id}/password", `{"password":"taken over"}`)
  }
}

const opening: List<Step> = [:add_owner, :add_owner, :add_owner]

test "an owner can shut out those who were added before them, and no others" (steps: Steps) {
  set_time_limit(5m)
  with_server(() => {
    var owners = List<Owner>()  // newest first
    for step in opening + steps {
      match step {
        :add_owner => {
          name = "owner-{owners.size}"
          restart_with_owner(name)
          client = signed_in(name)
          id = client.get("/staff").text_at("staff.{owners.size + 1}.id")
          owners.insert(0, Owner { id, client })
        }
        :restart => restart_with_owner("owner-0")  // Old settings mustn't bring an owner back.
        :remove(by, whom, how) => {
          status = try_remove(owners[by], owners[whom], how).status()
          if owners[by].expected_status() != 200 {
            expect status == owners[by].expected_status()
          } else if by >= whom and not owners[whom].is_demoted {
            expect status == 403
          } else {
            expect status == if how is :reset { 204 } else { 200 }
            if how is :demote {
              owners[whom].is_demoted = true
            } else {
              owners[whom].is_signed_in = false
            }
          }
        }
      }
    }

    for owner in owners {
      expect owner.client.patch("/staff/{owner.id}", `{}`).status() == owner.expected_status()
    }
  })
}
