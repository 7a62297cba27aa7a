{"items": [
  {"run": "r4", "attempt": 1, "test": "smoke", "model": "cpu", "status": "passed"},
  {"run": "r5", "attempt": 1, "test": "alu_random", "seed": 9, "model": "cpu", "status": "failed"},
  {"run": "r6", "attempt": 1, "test": "fpu_mix", "seed": 40, "model": "cpu", "status": "passed"}
]}
