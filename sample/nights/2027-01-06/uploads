{"items": [
  {"run": "r1", "attempt": 1, "sha256": "892ed4e61063847db5dde5cd5c4b4f3b7cd800473e936adb4c52948d6c669b6a"},
  {"run": "r2", "attempt": 1, "sha256": "171197f756217d018f2bd61f0296573f70225952644b3a319948f3fd19053b4f"},
  {"run": "r3", "attempt": 1, "sha256": "68cc1aa8e2cd089ce1ca8f0039c069b91d7a2015f813e19fb2ee92464094b04c"}
]}
