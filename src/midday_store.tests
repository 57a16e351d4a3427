// midday_store/ was saved at 11:46 on a scene's Monday, by the last release that sent one request a
// day. Ann and Bo have ticked Pho, Cy hasn't answered, and Ann has had that request.
import server/scenarios { checkpoint, TestClient }
import ./account { signed_in }
import ./groups
import ./lunch_mail { mailed }
import ./main { play_with }
import ./office { jump_to, Office, skip_to }
import ./reminders { mailed_by }

with scenarios

const first_file: [u8] = embed "midday_store/state.0"
const second_file: [u8] = embed "midday_store/state.1"
const end_file: [u8] = embed "midday_store/state.end"

fn play_upgraded(scene: fn(Office, TestClient)) {
  files: [(Str, [u8])] = [
    ("data/state.0", first_file),
    ("data/state.1", second_file),
    ("data/state.end", end_file),
  ]
  play_with(files, () => {
    jump_to("11:47")
    ann = signed_in("Ann")
    scene(Office { id: ann.send(Server.groups.mine())[0].id, ann }, signed_in("Bo"))
  })
}

test "an upgrade doesn't repeat the day's request" {
  play_upgraded((office, bo) => {
    since = checkpoint()
    bo.send(office.ticking("Pho Deli"))
    expect mailed(since).is_empty()

    skip_to("11:00", day: 2)
    for member in [office.ann, bo] { member.send(office.ticking("Pho")) }
    expect mailed_by("11:45", day: 2) == "Ann"
  })
}
