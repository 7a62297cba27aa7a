{"items": [
  {"run": "r1", "attempt": 1, "test": "smoke", "model": "cpu", "status": "passed"},
  {"run": "r2", "attempt": 1, "test": "alu_random", "seed": 7, "model": "cpu", "status": "passed"},
  {"run": "r3", "attempt": 1, "test": "fpu_mix", "seed": 12, "model": "cpu", "status": "passed"}
]}
