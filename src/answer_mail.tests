import server/scenarios { checkpoint, last_as_reply, wait }
import ./main { play }
import ./scenes { approval, drafted_for_ann }

test "a cook is mailed one link when their answer is sent" with scenarios {
  play(() => {
    ((eri, _, id), since) = (drafted_for_ann(), checkpoint())
    wait(1m)
    expect since.outgoing_calls("MAIL Ann@example.com").is_empty()
    eri.send(approval(eri, id))
    wait(1m)
    mails = since.outgoing_calls("MAIL Ann@example.com")
    expect mails.size == 1
      and last_as_reply(mails).body.contains("https://app.example/questions/{id}")
  })
}
