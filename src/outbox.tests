// What becomes of mail about the plan when it can't be sent at once.
import tasks
import server/scenarios { checkpoint, kill, listen_at, set_peer, start, wait, write }
import ./mail_switch
import ./mailbox { is_off, mailed, mailed_to }
import ./main { play }
import ./office { jump_to, on_schedule, skip_to, two_tables }
import ./people

with scenarios

test "an outage holds up nobody, and afterwards only what still applies is sent" {
  play(() => {
    (office, members) = on_schedule(["Pho Deli", "Pho", "Pho", "Pho"])
    [ann, _, _, di] = members else never
    skip_to("11:00")
    set_peer("smtp", each(:down, :stall))
    since = checkpoint()
    ann.send(office.confirming(leave_at: "12:15"))
    ann.send(office.reopening())
    for member in members[1..] { member.send(office.ticking("Deli")) }
    ann.send(office.confirming(leave_at: "12:15"))
    di.send(Server.mail_switch.set(office.id, false))
    ann.send(Server.people.remove(office.id, office.id_of("Cy")))
    expect checkpoint().at - since.at < 1000
    kill()
    start([])
    wait(20m)

    back = checkpoint()
    set_peer("smtp", :ok)
    wait(2m)
    expect mailed(back) == ["Bo: You're going to Deli, with Ann and Di. Leaving at 12:15."]
  })
}

type Meanwhile =
  | joins_table
  | drops_out
  | confirmed_again
  | off_with_new_host
  | off_twice
  | off_and_drops_out
  | becomes_final
  | day_ends
  | group_is_deleted

test "each try gives the facts as they then stand, or is dropped" {
  set_time_limit(120s)
  event = each(Meanwhile.all)
  play(() => {
    (office, members) = two_tables()
    [ann, bo, cy, di, ed, flo] = members else never
    staying_in = office.staying_in()
    set_peer("smtp", :down)
    since = checkpoint()
    ann.send(office.confirming(leave_at: if event is :becomes_final { "12:15" } else { "" }))
    wait(5s)
    if event is :confirmed_again | :off_with_new_host | :off_twice | :off_and_drops_out {
      ann.send(office.reopening())
    }

    var to_ed = List<Text>()
    match event {
      :joins_table => {
        ed.send(office.joining("Deli"))
        to_ed = ["You're going to Deli, with Cy and Di."]
      }
      :drops_out | :off_and_drops_out => ed.send(staying_in)
      :confirmed_again => {
        ed.send(office.handing_to("Ed"))
        ed.send(office.confirming())
      }
      :off_with_new_host => {
        bo.send(office.handing_to("Bo"))
        to_ed = ["{is_off} Bo is the host."]
      }
      :off_twice => {
        ann.send(office.confirming())
        ann.send(office.reopening())
        to_ed = ["{is_off} Ann is the host."]
      }
      :becomes_final => skip_to("12:15")
      :day_ends => skip_to("00:00", day: 2)
      :group_is_deleted => {
        for member in [flo, ed, di, cy, bo, ann] { member.send(Server.people.leave(office.id)) }
      }
    }

    set_peer("smtp", :ok)
    wait(2m)
    expect mailed_to("Ed", since) == to_ed
  })
}

// The usual fake relay can only be slow once it has the whole mail, so these play one by hand.
fn start_slow_mail(cause: fn()) {
  start(["SMTP=127.0.0.1:2525"])
  cause()
  get_ready_for_mail()
}

fn get_ready_for_mail() {
  listen_at("relay", 2525)
  for line in ["220 hello", "250 hello", "250 sender", "250 recipient"] {
    _ = write("relay", "{line}\r\n", 10s)
  }
}

fn finish_mail() -> Text {
  write("relay", "354 go on\r\n", 2s).map(reply => reply.body).join("")
}

const end_of_mail = "\r\n.\r\n"

test "a mail is held back if it stops applying while a slow relay is getting ready for it" {
  play(() => {
    (office, members) = on_schedule(["Pho", "Pho"])
    start_slow_mail(() => office.ann.send(office.confirming()))
    is_wanted = each(true, false)
    members[1].send(Server.mail_switch.set(office.id, is_wanted))
    expect finish_mail().ends_with(end_of_mail) == is_wanted
  })
}

test "a mail that's held back because its facts have changed is soon tried again" {
  play(() => {
    (office, members) = on_schedule(["Pho", "Pho", "Pho"])
    members[2].send(Server.mail_switch.set(office.id, false))
    start_slow_mail(() => office.ann.send(office.confirming()))
    members[2].send(office.staying_in())
    expect not finish_mail().ends_with(end_of_mail)

    get_ready_for_mail()
    mail = finish_mail()
    expect mail.contains("going to Pho, with Ann.") and mail.ends_with(end_of_mail)
  })
}

test "a request is held back if its plan changes, and the next try has the new one" {
  play(() => {
    (office, members) = on_schedule(["Pho", "Pho", ""])
    skip_to("11:44")
    start_slow_mail(() => jump_to("11:45"))
    members[2].send(office.ticking("Pho"))
    expect not finish_mail().ends_with(end_of_mail)

    get_ready_for_mail()
    mail = finish_mail()
    expect mail.contains("At Pho: Ann, Bo and Cy") and mail.ends_with(end_of_mail)
  })
}

test "a request is held back if one of its places is removed, and the next try marks it" {
  play(() => {
    (office, _) = on_schedule(["Pho", "Pho"])
    skip_to("11:44")
    start_slow_mail(() => jump_to("11:45"))
    office.remove_place("Pho")
    expect not finish_mail().ends_with(end_of_mail)

    get_ready_for_mail()
    mail = finish_mail()
    expect mail.contains("At Pho (Removed from the list): Ann") and mail.ends_with(end_of_mail)
  })
}

test "someone's next mail waits until the relay has answered for their last" {
  play(() => {
    (office, _) = on_schedule(["Pho", "Pho"])
    set_peer("smtp", :slow(20s))
    since = checkpoint()
    office.ann.send(office.confirming())
    wait(1s)
    office.ann.send(office.reopening())
    expect mailed(since) == ["Bo: You're going to Pho, with Ann."]
    wait(1m)
    expect mailed(since)[1..] == ["Bo: {is_off} Ann is the host."]
  })
}

test "a mail that the relay refuses is tried again" {
  play(() => {
    (office, _) = on_schedule(["Pho", "Pho"])
    set_peer("smtp", :status(each(451, 550)))
    office.ann.send(office.confirming())
    wait(10s)
    back = checkpoint()
    set_peer("smtp", :ok)
    wait(6m)
    expect mailed(back) == ["Bo: You're going to Pho, with Ann."]
  })
}

test "whatever fails, a plan that's confirmed is mailed, and one that isn't is not" {
  set_time_limit(5m)
  play(() => {
    (office, _) = on_schedule(["Pho", "Pho"])
    (confirming, since) = (office.confirming(), checkpoint())
    simulate(() => {
      _ = office.ann.post_call(confirming)
      wait(1s)
    })

    wait(6m)
    mails = mailed(since)
    expect mails.all(mail => mail == "Bo: You're going to Pho, with Ann.")
    expect mails.is_empty() == (office.today().stage is :choosing)
  })
}

test "if a dropout and a reopening race, the last that anyone hears is one \"it's off\"" {
  set_time_limit(5m)
  play(() => {
    (office, members) = on_schedule(["Pho", "Pho", "Deli", "Deli"])
    since = checkpoint()
    office.ann.send(office.confirming())
    racers = [office.ann.new_call(office.reopening()), members[3].new_call(office.staying_in())]
    simulate(only: [], () => {
      _ = tasks.map_index(2, at => racers[at].send())
      wait(1m)
    })

    for name in ["Bo", "Cy"] {
      mails = mailed_to(name, since)
      expect mails.find("{is_off} Ann is the host.") == mails.size - 1
    }
  })
}
