// waiting_store/ was saved at 11:46 on a scene's Monday, with the relay down, by the last release
// whose waiting requests named a person. Ann, Bo and Cy are in two groups. In Third floor, Ann
// confirmed and reopened, and after "Answer by" she handed over to Bo. In Roof she confirmed Deli,
// and Cy hadn't answered by "Ask at".
import server/scenarios { Checkpoint, wait }
import ./mailbox { is_off, mailed, request }
import ./main { play_on }
import ./office { jump_to }

with scenarios

const saved = embed "waiting_store/"

test "each kind of mail that was waiting before an upgrade goes after it, once" {
  play_on(saved, () => {
    jump_to("11:47")
    wait(2m)
    expect mailed(Checkpoint {}).sorted() == [
      "Bo: {is_off} You're the host.",
      "Bo: You're going to Deli, with Ann.",
      "Bo: {request} The group usually leaves at 12:15.",
      "Cy: {is_off} Bo is the host.",
      "Cy: You haven't said whether you're coming to lunch. The plan is confirmed, but you can still join a table.",
    ]
  })
}
