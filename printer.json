{
  "before_ms": 3000,
  "after_ms": 2000,
  "sample_every_ms": 10000,
  "memory": "256M",
  "disk": "10G",
  "channels": [
    { "name": "oxygen", "thresholds": [{ "trip": 1000, "recover": 800 }], "silence_ms": 1000 },
    { "name": "gas_flow", "thresholds": [{ "trip": 1.5, "recover": 2 }], "silence_ms": 1000 },
    { "name": "door", "silence_ms": null }
  ]
}
