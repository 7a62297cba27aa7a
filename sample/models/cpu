{"points": {"alu/add": "v1", "alu/carry": "v1", "fpu/nan": "v1", "fpu/round": "v1"}}
