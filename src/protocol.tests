import ./bench_helpers { new_bench }
import ./units { second }

fn reply_to(edit bench: Bench, request: Str) -> Text? {
  answer(edit bench, try requests.parse(request))
}

// Renaming a field would leave every claim true, and break every caller.
test "each kind of reply is spelled as README.md shows" {
  var bench = new_bench()
  expect reply_to(edit bench, `{"op":"time","id":1}`)
    == `{"id":1,"ok":true,"time":"2027-01-15T08:00:00.000000020Z","time_ns":"1800000000000000020",`
      + `"error_bound_ns":10413,"mode":"following","source":"gps","boot":1}`

  for source in [Source.irig, :ntp] { bench.stage(source, :remove) }
  expect reply_to(edit bench, `{"op":"skew","source":"gps","ns":3000}`) == `{"id":null,"ok":true}`
  expect reply_to(edit bench, `{"op":"follow","source":"ntp","id":2}`)
    == `{"id":2,"ok":false,"error":"silent"}`
  expect reply_to(edit bench, `{"op":"follow","source":"gps"}`)
    == `{"id":null,"ok":false,"error":"contradicted","disagreement":[`
      + `{"with":"galileo","offset_ns":3018,"tolerance_ns":250},`
      + `{"with":"ptp","offset_ns":3004,"tolerance_ns":500}]}`

  bench.stage(:ptp, :remove)
  expect reply_to(edit bench, `{"op":"time"}`)
    == `{"id":null,"ok":true,"time":"2027-01-15T08:00:00.000000021Z",`
      + `"time_ns":"1800000000000000021","error_bound_ns":10414,`
      + `"mode":"holdover","source":null,"boot":1}`
}

test "a skip past the last date is refused" {
  var bench = Bench(7_258_118_400 * second)
  expect reply_to(edit bench, `{"op":"skip","seconds":1}`)
    == `{"id":null,"ok":false,"error":"past_last_date"}`
}
