fn parse(text: Str) -> Config { json.decode_strict<Config>(text) }

test "only the channels' names are required" {
  config = parse(`{"channels": [{"name": "oxygen"}, {"name": "door", "silence_ms": null}]}`)
  expect config.memory_bytes() == 256 << 20 and config.disk_bytes() == 10 << 30
  expect config.channels[0].silence_ms == 5000 and config.channels[1].silence_ms is none
}

test "mistakes are refused" {
  text = each(
    `{"channels": []}`,
    `{"channels": [{"name": "a"}, {"name": "a"}]}`,
    `{"channels": [{"name": "a,b"}]}`,
    `{"channels": [{"name": "a", "thresholds": [{"trip": 1, "recover": 1}]}]}`,
    `{"channels": [{"name": "a"}], "memory": "lots"}`,
    `{"channels": [{"name": "a"}], "after_ms": 0}`,
  )

  expect parse(text) fails json.Error { .. }
}
