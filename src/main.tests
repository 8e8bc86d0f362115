// Which datagrams the server takes, and how it stops. The other tests of the whole server are in
// scenarios/, by subject.
import server/scenarios { checkpoint, send_sigterm }
import ./scenarios/helpers {
  ask, both_ports, json_port_only, send, status, with_flags, with_server,
}

with scenarios

test "a bad request is told what's wrong" {
  with_server(() => {
    request = each(
      `{"op":"dance"}`,
      `{"op":3}`,
      `{"op":"time","id":"x"}`,
      `{"op":"remove","source":"sundial"}`,
      `{"op":"skew","source":"gps","ms":5}`,
      `{"op":"skew","source":"gps","ns":1000000000000000001}`,
      `{"op":"delay","source":"gps","ns":-1}`,
      `{"op":"temperature"}`,
      `{"op":"temperature","celsius":71}`,
      `{"op":"skip","seconds":-1}`,
      `{"op":"skip","seconds":86401}`,
      `{"op":"dwell"}`,
      `{"op":"dwell","seconds":null}`,
      `{"op":"dwell","seconds":"60"}`,
      `{"op":"ntp_fault"}`,
      `{"op":"ntp_fault","fault":"slow"}`,
      `{"op":"ntp_fault","fault":"mended"}`,
      `{"op":"ntp_limit"}`,
      `{"op":"ntp_limit","ns":0}`,
      `{"op":"ntp_limit","ns":16000000001}`,
    )
    expect send(request).starts_with(`{"id":null,"ok":false,"error":"bad_request","detail":`)
  })
}

test "the reply to a bad request has its id" {
  with_server(() => {
    expect send(`{"op":"dance","id":9}`).starts_with(`{"id":9,"ok":false,"error":"bad_request",`)
  })
}

test "a datagram that isn't a request gets no reply" {
  with_server(() => {
    for noise in ["time", "[]", `{"op":`, send(`{"op":"time"}`), send(`{"op":"dance"}`)] {
      expect send(noise) == ""
    }

    expect send(`{"op":"time"}`.pad_end(max_request_size + 1)) == ""
    expect ask(`{"op":"time"}`.pad_end(max_request_size)).at("ok").bool()
  })
}

test "a request that repeats a field's name gets no reply, and does nothing" {
  with_server(() => {
    expect send(`{"op":"restart","id":1,"id":2}`) == ""
    expect status().at("boot").int() == 1
  })
}

test "the server stops promptly when it's told to, with one port open or both" {
  with_flags(each(json_port_only, both_ports), () => {
    since = checkpoint()
    send_sigterm()
    expect since.exit_codes() == [0] and checkpoint().at - since.at < 1000
  })
}
