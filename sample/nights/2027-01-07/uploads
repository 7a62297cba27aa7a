{"items": [
  {"run": "r4", "attempt": 1, "sha256": "892ed4e61063847db5dde5cd5c4b4f3b7cd800473e936adb4c52948d6c669b6a"},
  {"run": "r6", "attempt": 1, "sha256": "589736a138746b371f88075f442cdcc2835d06c562a26ea2025b51a3452e59a4"}
]}
