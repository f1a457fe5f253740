import server/scenarios { checkpoint, last_as_reply, wait }
import ../share/checking { Inquiry }
import ./main { play }
import ./scenes { approval, do_you_have, drafted_for_ann, new_check }

test "a cook is mailed one link when their answer is sent" with scenarios {
  play(() => {
    ((eri, _, id), since) = (drafted_for_ann(), checkpoint())
    wait(1m)
    expect since.outgoing_calls("MAIL Ann@example.com").is_empty()
    eri.send(approval(eri, id))
    wait(1m)
    mails = since.outgoing_calls("MAIL Ann@example.com")
    expect mails.size == 1
      and last_as_reply(mails).body.contains("https://app.example/questions/{id}")
  })
}

test "a cook is mailed one link when a check is sent, and nothing of what it asks" with scenarios {
  play(() => {
    ((eri, _, id), since) = (drafted_for_ann(), checkpoint())
    sending = new_check(eri, id, Inquiry { ..do_you_have([:honey]), job: :aroma, note: "Runny?" })
    eri.send(sending)
    expect eri.send(sending) fails _
    wait(1m)
    mails = since.outgoing_calls("MAIL Ann@example.com")
    expect mails.size == 1
    expect last_as_reply(mails).body.lines() == [
      "An editor has something to ask you. You can read it here:",
      "",
      "https://app.example/questions/{id}",
    ]
  })
}
