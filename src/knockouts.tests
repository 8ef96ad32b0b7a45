import tasks
import server/scenarios { anonymous, kill, start }
import ./account { joined }
import ./league { evening_in_play, friend, planned_evening }
import ./main { play }

with scenarios

test "a knockout moves no points until it's confirmed, and only its victor can answer it" {
  play(() => {
    evening = evening_in_play()
    report_id = evening.report(evening.ann, evening.bo)
    confirming = Server.knockouts.confirm(evening.id, report_id)
    for other in [evening.ann.client, evening.cy.client, evening.hal.client, joined("mal")] {
      expect other.send(confirming) fails e and e.kind is :forbidden
      expect other.send(Server.knockouts.dispute(evening.id, report_id)) fails e
        and e.kind is :forbidden
    }

    expect anonymous().send(confirming) fails e and e.kind is :signed_out
    expect evening.purses() == "Hal 25+0, Ann 25+0, Bo 25+0, Cy 25+0"
    evening.bo.client.send(confirming)
    expect evening.purses() == "Hal 25+0, Ann 0+0, Bo 38+12, Cy 25+0"
  })
}

test "a report that can't be true is refused in plain words" {
  play(() => {
    evening = planned_evening()
    (ann, bo, cy, di) = (evening.ann, evening.bo, evening.cy, friend("Di"))
    expect evening.report(ann, bo) fails e and e.message == "Play hasn't started yet."
    evening.start()
    evening.knock_out(ann, bo)
    expect evening.report(ann, cy) fails e and e.message.starts_with("Ann is already out.")
    expect evening.report(cy, ann) fails e and e.message.starts_with("Ann is already out.")
    expect evening.report(cy, cy) fails e and e.message == "Nobody can knock themselves out."
    expect evening.report(cy, di) fails e and e.message == "Di has no seat at this table."
    expect evening.report(di, cy) fails e and e.message == "Di has no seat at this table."
    evening.close()
    expect evening.report(cy, bo) fails e and e.message.starts_with("This night is closed")
  })
}

test "only its victim takes a report back, and an answer to it doesn't count for their next" {
  play(() => {
    evening = evening_in_play()
    first = evening.report(evening.ann, evening.bo)
    taking_back = Server.knockouts.take_back(evening.id, first)
    expect evening.bo.client.send(taking_back) fails e and e.kind is :forbidden
    evening.ann.client.send(taking_back)

    _ = evening.report(evening.ann, evening.bo)
    expect evening.bo.client.send(Server.knockouts.confirm(evening.id, first)) fails e
      and e.message == "That report has already been settled or taken back."
  })
}

test "of two players who name each other at once, only one is believed" {
  play(() => {
    evening = evening_in_play()
    pair = [evening.ann, evening.bo]
    simulate(only: [], () => {
      replies = tasks.map_index(
        2,
        i => pair[i].client.post_call(Server.knockouts.report(evening.id, pair[1 - i].id)),
      )
      expect replies.count(reply => reply.status() == 200) == 1
    })
  })
}

test "a confirmation counts once, through crashes, lost replies and a restart" {
  play(() => {
    evening = evening_in_play()
    confirming = Server.knockouts.confirm(evening.id, evening.report(evening.ann, evening.bo))
    same_call = evening.bo.client.with_header("idempotency-key", "first")
    _ = simulate(() => same_call.post_call(confirming))
    same_call.send(confirming)
    kill()
    start([])
    expect evening.purses() == "Hal 25+0, Ann 0+0, Bo 38+12, Cy 25+0"
  })
}
